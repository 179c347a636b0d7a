# Ann leaves a tab open while the servers behind her basket change.
0s   ann/1 view
1s   ann/1 add 2 tea
5s   crash a1
10s  ann/2 add 1 jam
20s  start a1
30s  restart b1
1m   ann/2 remove 1 tea
2m   ann/1 resend   # The first tab submits its old form again.
