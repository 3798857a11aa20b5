{
  "name": "shop",
  "docker": false,
  "main_service": "api",
  "services": [
    {"name": "api", "port": 8080},
    {"name": "billing", "port": 8081}
  ]
}
