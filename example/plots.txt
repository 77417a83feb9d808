1 1 1 1 2 2 2 2 2 5 5 5
1 1 1 1 2 2 2 2 2 5 5 5
1 1 1 1 2 2 2 2 2 5 5 5
1 1 1 1 2 2 2 2 2 5 5 5
1 1 1 1 2 4 4 4 4 5 5 5
3 3 3 3 3 4 4 4 4 5 5 5
3 3 3 3 3 4 4 4 4 5 5 5
3 3 3 3 3 4 4 4 4 5 5 5
