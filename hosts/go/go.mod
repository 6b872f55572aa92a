module toprank

go 1.25
