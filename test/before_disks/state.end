
3660834917 4858 16 2 3127
