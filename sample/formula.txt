pi^1 A^2 B^4(-B3, B1+1)
