
793265063 3136 9 2 1853
