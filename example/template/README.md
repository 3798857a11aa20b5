# {{name}}

{{for service in services}}
- {{service.name}} listens on port {{service.port}}.
{{end}}
