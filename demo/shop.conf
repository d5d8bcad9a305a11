# The environment outranks this file. It has an old name and a misspelt one, to show the warnings.
listen = 8080
rate_limit = 100/1m
db.host = db.example.com
db.pasword = hunter2
