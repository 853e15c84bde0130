
2596652270 9214 22 2 5639
