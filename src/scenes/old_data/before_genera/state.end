
1780116142 3132 10 2 1635
