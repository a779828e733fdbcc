module padtrim

go 1.24
