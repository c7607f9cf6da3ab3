module borderpost

go 1.24
