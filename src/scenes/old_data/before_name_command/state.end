
3045638838 1809 5 2 1635
