FROM debian
COPY . /{{name}}
CMD ["/{{name}}/start"]
