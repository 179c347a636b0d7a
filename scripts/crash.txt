0s   ann/1 add 2 tea
5s   crash a1
10s  ann/2 add 1 jam
20s  start a1
30s  ann/1 view
