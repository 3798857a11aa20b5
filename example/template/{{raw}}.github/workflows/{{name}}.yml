on: push
jobs:
  check:
    runs-on: ubuntu-latest
    steps:
      - run: echo ${{ github.sha }}
