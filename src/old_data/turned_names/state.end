
3020397252 11058 16 2 5123
