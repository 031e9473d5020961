
1847581404 3885 22 2 2433
