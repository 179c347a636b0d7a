# Reviews

## 2027-01-09, at 76dd90f
Each input is a script for `play -`, with the default shop and seed, and with `;` between its lines.

### What I tried
- 70,000 generated scripts in shops of 2 to 33 servers, with racing tabs, message faults, splits,
  quick reboots, rescues, retirements and rack restarts, some around the time that sessions expire.
  I checked their stories apart from the audit. None panicked, broke a rule of the audit's, forked a
  basket, applied a change twice, split a rack's restart or missed the limits of rules 8 and 10.
- By hand: restarts and retirements of the same servers in one queue, the gaps that NOTES.md names,
  bad rack names, the largest counts and times, odd text, CR LF, a folder and a full disk.
- Size: 50,000 shoppers (30 s, 577 MB), 20,000 changes to one basket (19 s), 1,000 tabs that click
  at once, and a year with no shoppers (139 s).

### Bugs, worst first
**1. Without a majority, a pair that's seconds old can stop serving, and its basket expires.**

    0s ann/1 add 2 tea; 10s split a1 a2 b1; 11s ann/1 view; 15s split a1 c2 b1
    5m ann/1 view; 20m ann/1 view; 35m heal; 36m ann/1 view

- Right: the views at 5m, 20m and 36m show 2 tea. The pair a1+c2 is up, and together from 15s on.
  NOTES.md says "Without a majority, a pair serves until it's 30 minutes old", and rule 5 that
  splits never cost a basket. That's what happens without the click at 11s.
- Seen: the views at 5m and 20m get no answer, the one at 36m is told "the basket is gone", and the
  report has "expired" and "all held". Nothing crashed.
- A planned restart does it too. Replace the three cues from 10s to 15s with
  `10s restart a1; 10200ms split a1 c2 b1`. Without the restart, the basket is preserved.

**2. A primary that's waiting to restart doesn't replace a retired buddy at once.**

    0s ann/1 add 2 tea; 10s crash c2; 10s restart a1; 12s retire c2
    12500ms crash a1; 20s start a1; 30s ann/1 view

- Right: the view shows 2 tea, since NOTES.md says "A primary whose buddy is retired chooses another
  at once". Without the restart cue, a1 has a new buddy at 12.056s, and the basket is preserved.
- Seen: there's no new buddy by 12.5s, and the basket is lost. If a1 doesn't crash, the new pair
  comes at 13.234s.

**3. A restart doesn't always hold back after a retirement.** I saw no basket harmed by this.

    10s crash c2; 10s restart a1; 11150ms retire c2

- Right: a1 goes down at 12.150s or later. NOTES.md says "After a retirement, the next restart or
  retirement holds back for a second".
- Seen: it goes down at 11.172s. With the retirement at 11140ms or 11180ms, it does hold back.

### For the owner to decide
These could hurt a user, but follow from NOTES.md or README.md. Each script is preceded by
`0s ann/1 add 2 tea`.

Not yet decided:
- **One crash can lose a basket, and the report still says "all held".** With
  `20m split a1 a2 b1; 20m1s ann/1 view; 31m crash a1`, the unanswered view prolongs only a1's copy.
  The report then calls the basket lost, though rule 5 asks for two crashes. Should it be "expired"?
- **With one other rack left, a rack's restart holds up the whole queue,** retirements too, for as
  long as anyone shops: `10s retire b1; 10s retire b2; 1m restart rack a; 1m restart c1; 20m wait`.
  This is the open question in NOTES.md.
- **A basket is gone though a server that never crashed still has all of it,** if that server had
  been replaced: `10s split a1; 20s ann/1 view; 40s crash c2; 40s crash b1; 41s start c2;
  41s start b1; 42s heal; 1m ann/1 view`.
- **The largest shop is too slow to use.** With `--racks 26 --per-rack 255`, that one click had
  printed nothing and taken 4 GB when I stopped it at 200 seconds.

Already accepted in NOTES.md, and seen as described:
- **A rack can go down just after a crash elsewhere.** `10s restart rack b; 10135ms crash a1` takes
  rack b down while Ann has one copy, and leaves no majority for 10 seconds. README.md says that it
  "waits while any server is down".
- **A change can be confirmed just after its buddy crashed:** `5s ann/1 add 1 jam; 5040ms crash c2`.
- **In a long split with no majority, a basket expires while its shopper clicks:**
  `10s split a1 c2 b1; 20m ann/1 view; 31m ann/1 view; 49m ann/1 view; 55m heal; 56m ann/1 view`.
- **One server that stays down** leaves an idle basket with one copy, and the shopper of an expired
  one with no answer: `10s crash a1; 31m ann/1 view`.
- **After two retirements, each restart stops new sessions for 10 seconds:**
  `10s retire b1; 10s retire c1; 1m restart a2; 61s bob/1 add 1 jam`.
- **A restart can wait indefinitely in a large, lossy shop.** With no shoppers and `--racks 10
  --per-rack 10 --loss 20 --delay 20`, one was still waiting after 10 minutes.

## 2027-01-09, a second review, at 245a621
The code is the same as above, so those findings still stand. Scripts are written in the same way.

### What I tried
I looked mostly at `run`, the report's rows, and whether clicks get answers and the queue empties.
- 60,000 runs of `run`, with up to 70% loss, 50% delay, 300 crashes, 300 splits and 200 restarts,
  and 220,000 generated scripts without message faults. None panicked or broke a rule of the
  audit's. I compared their "One copy" and "Basket" rows with their stories, which showed bugs 2
  and 3. In the scripts, no click went unanswered in a healthy shop, and the queue stuck only with
  one other rack left.
- About 55,000 of those scripts, with no `restart rack`, print just what they did at 7ec472d, as the
  ticket asks. README.md's sample report and its 820 and 171 lost baskets are right.
- By hand: the rules on rescues in NOTES.md, clicks just before expiry, odd option values, and
  control characters, Unicode spaces and a byte order mark in scripts.
- Size: 50,000 shoppers with two servers (46 s), with a fifth of messages lost and a fifth delayed
  (78 s), and over a troubled week (46 s). None took more than 650 MB.

### Bugs, worst first
**1. A retired primary's sessions aren't rescued "straight away" while a third server waits to
restart.** It's like bug 2 above, but here the server that waits holds no copy. With `--racks 2`:

    0s ann/1 add 2 tea; 10s crash b1; 10s restart b2; 12200ms retire b1
    13s crash a2; 20s start a2; 30s ann/1 view

- Right: the view shows 2 tea. README.md says that a retired server's "sessions are rescued straight
  away", and a1, a2 and b2 are a majority. Without the restart cue, a2 rescues it at 12.280s.
- Seen: there's no rescue by 13s, and the basket is lost. If a2 doesn't crash, the rescue comes at
  13.168s.

**2. The report calls a basket lost that isn't, and misses its time with one copy.** With
`--rescue-after 5s`:

    0s ann/1 add 2 tea; 10s split a1; 15062ms split c2 a2
    15100ms crash c2; 15100ms crash a2; 15100ms split a1; 10m heal; 11m ann/1 view

- Right: one period of about 9m46s on a1, from 15.100s until it had a new buddy. a1 never crashes
  and has the only copy all that time, and the view at 11m shows 2 tea.
- Seen: `2 periods, 0.019s in all`. One ends at 15.100s with "until it was lost", in a report that
  also says "0 lost". With `5m wait` in place of the last two cues, it says `ann, lost: 2 tea`.
- It needs no split or option to say both "until it was lost" and "0 lost":
  `0s ann/1 add 2 tea; 10s crash c2; 10s retire c2; 10028ms crash a1; 20s start a1; 30s ann/1 view`.

**3. A planned restart or retirement makes "One copy" count an earlier period twice.**

    0s ann/1 add 2 tea; 20m split a1 a2 b1; 20m1s ann/1 view; 55m heal; 56m restart b2

- Right: `1 period, 20m00.911s in all`, as with `56m wait`. The basket expired six minutes before
  the restart, and b2 never held it.
- Seen: `2 periods, 40m01.822s in all`, and the line `ann on a1: 20m00.911s from 30m00.091s, until
  it expired` twice. `retire b2` and `restart rack b` do the same.

**4. A rescue goes on after the buddy has heard from the primary again.** I saw no basket harmed by
this. With `--rescue-after 5s`:

    0s ann/1 add 2 tea; 10s split a1; 15s split a1 c2; 16500ms heal

- Right: no rescue. c2 gets a1's heartbeats from 15s on, and can't choose a buddy before 16.5s.
  NOTES.md says that it "stops trying if it hears from the primary again before it has chosen a new
  buddy".
- Seen: `16.682s  c2 rescues ann's session, with a1 as buddy`, and `Rescues      1`.

### For the owner to decide
- **A planned restart or retirement can cost a basket whose shopper clicks in time.** After
  `0s ann/1 add 2 tea`, `29m59s ann/1 view` shows 2 tea. Add `29m55s restart a1` or `10s retire a1`,
  and it's told that the basket is gone, since the tab spends 2 seconds on a1, even if a1 retired
  long ago. NOTES.md allows that an unconfirmed click may not count, but rule 5 says that planned
  restarts never cost a basket.
