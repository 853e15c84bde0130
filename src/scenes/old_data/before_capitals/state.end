
3479893338 6932 12 2 5195
