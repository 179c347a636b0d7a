# Both servers that hold Ann's basket crash, while a cut-off server has an older copy of it.
0s   ann/1 add 1 tea
1s   ann/2 view
5s   split c2
15s  ann/1 add 1 jam
20s  crash a1
20s  crash b2
25s  start a1
25s  start b2
30s  heal
31s  ann/2 view   # The older copy must not come back.
