#!/bin/sh
echo "{{name}}: {{service.name}} on port {{service.port}}"
