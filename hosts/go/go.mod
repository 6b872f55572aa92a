module toprank

go 1.24
