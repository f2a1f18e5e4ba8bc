
269121247 2290 7 2 1814
