pi1r
pi1v
A1r
A1v
A2r
A2v
B1r
B1v
B1+1r
B2r
B2v
B2v
B4r
B4v
