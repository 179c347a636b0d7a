# The primary is cut off from the other servers, but Ann's tabs can still reach it.
0s   ann/1 add 1 tea
1s   ann/2 view
5s   split a1
6s   ann/1 add 1 jam
12s  heal
12s  ann/2 add 1 oil   # This tab still thinks that a1 is in charge.
