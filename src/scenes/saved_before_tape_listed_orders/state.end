
906114470 4820 25 2 2426
