
2190253074 7517 15 2 5195
