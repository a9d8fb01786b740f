
3208465300 8512 12 2 5378
