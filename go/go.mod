module lockers

go 1.23
