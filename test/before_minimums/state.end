
254861932 10952 19 2 5274
