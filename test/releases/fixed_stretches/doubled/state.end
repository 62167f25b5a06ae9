
1059248417 10334 14 3 7586
