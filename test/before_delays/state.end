
2308538161 9764 19 2 4376
