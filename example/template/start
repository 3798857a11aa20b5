services/{{main_service}}/run.sh