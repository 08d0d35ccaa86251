
1759475409 11662 24 2 4427
