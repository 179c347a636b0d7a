     0.091s  a1 opens ann's session, with c2 as buddy
     0.132s  ann/1 view: confirmed by a1+c2, basket: empty
     1.036s  ann/1 add 2 tea: confirmed by a1+c2, basket: 2 tea
     5.000s  a1 crashes
    12.069s  c2 is promoted for ann's session, with b1 as buddy
    12.095s  ann/2 add 1 jam: confirmed by c2+b1, basket: 2 tea, 1 jam
    20.000s  a1 is up, with no baskets
    30.000s  a restart of b1 is planned
    30.221s  c2 keeps ann's session, with a1 as buddy
    31.149s  b1 goes down for its planned restart
    41.149s  b1 is up, with no baskets
  1m00.000s  ann/2 remove 1 tea: its note is stale, and says c2+b1
  1m00.041s  ann/2 remove 1 tea: confirmed by c2+a1, basket: 1 tea, 1 jam
  2m00.000s  ann/1 resend (add 2 tea): its note is stale, and says a1+c2
  2m00.013s  a1 redirects ann/1 to c2+a1
  2m00.063s  ann/1 resend (add 2 tea): confirmed by c2+a1, basket: 1 tea, 1 jam

Basket       ann, preserved: 1 tea, 1 jam

Shop         6 servers on 3 racks, seed 1, 3m00.063s simulated
Baskets      1 preserved (1 through a crash), 0 expired, 0 lost, 0 never confirmed
Clicks       5 confirmed, 0 found the basket gone, 0 unanswered
Stale notes  2 clicks carried one, 1 redirect sent
New pairs    1 by promoting the backup, 1 otherwise
One copy     1 period, 7.041s in all
             ann on c2: 7.041s from 5.000s, until it had a new buddy
Machines     1 crash, 1 planned restart (longest wait 1.149s)
Messages     5,403 sent, 0 lost, 0 duplicated, 0 delayed
Rules        all held
