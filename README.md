# Shopping Session Buddies

This program simulates how an online shop can keep its shoppers' baskets safe while its web servers
fail. It puts the servers through crashes, message faults, network splits, planned restarts and
retirements. It then reports the baskets that were preserved, the browsers that had out-of-date
directions, and the periods when a basket had only one copy.

A shopper's visit is a *session*, which has one basket and expires 30 minutes after the last click.
The basket is kept on a *primary* server, with a backup on a *buddy* in another rack. Those two are
the session's *pair*. Each browser tab carries a *note* that names the pair, and the note is *stale*
once the session has had a new one.

When either server fails, a server that's still up runs a *takeover*: it finds the newest basket,
becomes the primary and chooses a buddy. If that server was the buddy, it's said to be *promoted*.
Baskets are kept in memory, so if both servers crash before a new buddy has a copy, the basket is
lost, and the shopper is told that it's gone.

## Running it
Build the command first. The examples are run from this folder.

    $ stet build -o tmp/buddies

### Playing a script
`play` follows a script, and tells the story of what happens. The default shop has two servers on
each of the racks a, b and c. In this script, Ann's primary crashes, and she goes on shopping in a
second tab.

    $ cat scripts/crash.txt
    0s   ann/1 add 2 tea
    5s   crash a1
    10s  ann/2 add 1 jam
    20s  start a1
    30s  ann/1 view

    $ tmp/buddies play scripts/crash.txt
         0.091s  a1 opens ann's session, with c2 as buddy
         0.132s  ann/1 add 2 tea: confirmed by a1+c2, basket: 2 tea
         5.000s  a1 crashes
        12.074s  c2 is promoted for ann's session, with b1 as buddy
        12.092s  ann/2 add 1 jam: confirmed by c2+b1, basket: 2 tea, 1 jam
        20.000s  a1 is up, with no baskets
        30.000s  ann/1 view: its note is stale, and says a1+c2
        30.487s  ann/1 view: confirmed by c2+b1, basket: 2 tea, 1 jam

    Basket       ann, preserved: 2 tea, 1 jam

    Shop         6 servers on 3 racks, seed 1, 1m30.487s simulated
    Baskets      1 preserved (1 through a crash), 0 expired, 0 lost, 0 never confirmed
    Clicks       3 confirmed, 0 found the basket gone, 0 unanswered
    Stale notes  1 click carried one, 0 redirects sent
    New pairs    1 by promoting the backup, 0 otherwise
    One copy     1 period, 7.036s in all
                 ann on c2: 7.036s from 5.000s, until it had a new buddy
    Machines     1 crash, 0 planned restarts
    Messages     2,717 sent, 0 lost, 0 duplicated, 0 delayed
    Rules        all held

The click in her second tab gets no answer from a1, so the tab tries c2, which takes the session
over. Her first tab still has the note for a1 and c2, but is shown the newest basket.

### Making up a run
`run` makes up an hour of shoppers and trouble, and prints just the report.

    $ tmp/buddies run
    Shop         6 servers on 3 racks, seed 1, 1h01m00.000s simulated
    Baskets      198 preserved (178 through a crash), 102 expired, 0 lost, 0 never confirmed
    Clicks       2,754 confirmed, 66 found the basket gone, 0 unanswered
    Stale notes  356 clicks carried one, 253 redirects sent
    New pairs    469 by promoting the backup, 411 otherwise
    One copy     596 periods, 2h30m44.848s in all
                 shopper128 on b1: 52.805s from 33m56.543s, until it had a new buddy
                 shopper158 on b1: 52.621s from 33m56.543s, until it had a new buddy
                 shopper65 on b1: 52.618s from 33m56.543s, until it had a new buddy
                 and 593 more, none longer
    Machines     12 crashes, 6 planned restarts (longest wait 2.382s)
    Messages     151,079 sent, 4,875 lost, 2,909 duplicated, 2,931 delayed
    Rules        all held

The same options always give the same run. The first command below makes up another, on a worse
network, and tells its story too. The second lists all the options.

    $ tmp/buddies run --seed 7 --loss 20 --trace
    $ tmp/buddies run --help

The command exits with 0 if the rules that it checks held, 1 if one broke, 2 for bad input, and 3 if
the output couldn't be written (141 for a closed pipe). The rules are numbered in NOTES.md. A run
checks rules 1 to 6, so "all held" says nothing of the later ones. A basket that's lost because both
its servers crashed breaks no rule.

### Writing a script
Each line of a script is a time, such as `500ms` or `1m30s`, and one of the cues below. `#` starts a
comment, and `play -` reads standard input. There are four examples in scripts/.

| Cue | What happens |
|-|-|
| `ann/1 add 2 tea`, `ann/1 remove 1 tea` | Ann changes her basket in her tab 1 |
| `ann/1 view` | The tab looks at the basket |
| `ann/1 resend` | The tab submits its last change again, with the note that it had then |
| `crash a1`, `start a1` | Server 1 of rack a loses its memory, and stays down until it's started |
| `restart a1` | A restart is planned. It happens when the shop is ready |
| `restart rack a` | The rack's restart is planned. Its servers go down together, for 10 seconds |
| `retire a1` | The server leaves for good: at once if it's down, or else when the shop is ready |
| `split a1 b2`, `heal` | Those servers are cut off from the others, but not from browsers |
| `wait` | Nothing happens, but the run lasts until then |

The seed decides where a session opens, so play a script's first lines to see which server to crash.

### Rescues
Servers send each other a heartbeat every second. With `--rescue-after TIME` (5s or more), a buddy
that hears none from its primary for that long takes over their unexpired sessions without a click.
That's a *rescue*, and it doesn't prolong them. Default runs with seeds 1 to 200 lose 820 baskets in
all, or 171 with `--rescue-after 5s`.

With that option or any retirement, the report has a "Rescues" row, which says how many of the new
pairs were made by rescues.

### Retirements
The cue `retire a1` takes a server out of the shop for good. One that's up waits in the queue of
planned restarts. One that's down, or goes down while it waits, is retired at once, and its sessions
are rescued straight away, with or without `--rescue-after`, and whatever is waiting in the queue.
`run --retirements N` retires N servers at drawn times, each with an even chance of crashing just
before.

The "Machines" row lists the retired servers, and marks those that still wait with "(to retire)".

### Restarting a rack
A rack's restart takes one place in the queue of planned restarts, and leaves retired servers out.
It waits while any server that isn't retired is down, though it may miss a crash on another rack in
the last second. The "Machines" row counts a planned restart for each server that goes down, and
lists a rack that still waits as `rack a`.

## Limits
- **A new pair needs a majority of the servers,** which write its names on disk. Otherwise two
  servers that can't hear each other could each choose a buddy, and the basket would fork. Without a
  majority, no session is opened or moved.
- **A majority is more than half of the servers that the shop began with.** So each retirement
  leaves one fewer that can be down: once two of six have gone, opening or moving a session takes
  all four of the rest. A script or a run whose retirements would leave no majority is bad input.
- **If a split breaks a takeover off, clicks get no answer until a majority is in reach again,**
  even if both the basket's servers are up and can hear each other. That's because a server that has
  answered a takeover can't tell whether the basket has since moved. Each click still keeps the
  unexpired copies that it reaches for 30 minutes, as long as their pair is under 30 minutes old.
- **With only one other rack left, a rack's restart waits until every session has expired,** since
  they have no two racks to go to. Meanwhile the rack goes on serving, and holds up the queue.
- **The report may call a basket lost that a longer run would get back.** It stops counting a copy
  once any server has recorded a later pair. Until a majority has, the copy may yet be used, and if
  a basket that seemed lost comes back from it, it counts for all that time. If the run ends before
  then, it doesn't count.
- **Large runs take a while.** An hour with 50,000 shoppers takes about a minute and 630 MB. Time
  also grows with the square of the number of servers, and an hour with 100 takes about 15 seconds.

## How it works
- **A click** goes to the note's primary, which answers once its buddy has stored the result. A
  basket remembers each change's id, so a repeat does nothing.
- **If the primary doesn't answer,** the tab tries the buddy, which takes the session over. It gets
  a promise from a majority to ignore the old pair, copies the newest basket to a new buddy, and has
  a majority record the new pair. Only then does it confirm anything.
- **A note is only a hint.** A server that knows of a newer pair redirects the tab. One that doesn't
  can do no harm, since it can't answer without its buddy or a majority.
- **Without a click,** a primary chooses a new pair if its buddy is silent or has missed a store,
  and either holder does when its partner comes back empty or is retired. A rescue is the same
  takeover that a click would start, so it's safe even if the primary was only cut off.
- **Before a planned restart or retirement,** the server sweeps every server's list of sessions. It
  has a new pair chosen for each that it holds or that has one copy, and goes down when a sweep
  finds none.
- **Before a rack's restart,** all its servers turn new sessions away, and the first sweeps for them
  all. The others may have crashed or taken a copy since they answered, so the operator looks at
  each directly, checks the sweep again with what they have now, and takes them down in that moment.
- **Every server is told of a retirement** as it happens, even if it's down or cut off. From then on
  it doesn't write to the retired server or wait for it, and ignores any of its messages that are
  still on their way.

### Finding your way in src/
| Where | What's there |
|-|-|
| server.stet, server/ | These are the rules that each server follows. |
| slot.stet, takeover.stet, sweep.stet | These make a server's decisions. |
| reason.stet | It lists the kinds of takeover, and what each may do. |
| tab.stet, network.stet, world.stet | These simulate the browsers, the network and the whole shop. |
| observer.stet, watch.stet | These watch from outside, and say which copies count. |
| audit.stet | It checks the rules during a run. |
| exposure.stet | It keeps the report's periods with one copy. |
| rules/ | It has the tests of the rules in NOTES.md, filed by rule. |
| testing/ | It has the helpers that tests share. A module's own tests are beside it. |

`stet prove --thorough` proves the claims, and `stet test --thorough --scripts` runs all the tests.

## What's proved
Nearly all the proofs are about one server at a time, whatever it's sent and in whatever order. They
don't show that the servers **together** keep the rules in NOTES.md, or that anything gets done: a
server that never answered would meet most of the claims. A server also goes by what it has heard,
so no proof rules out a crash that it hasn't heard of yet.

### Of each server
A copy is *good* if it's unexpired, and no server that answered the takeover has recorded that the
copy's pair was replaced or given up.

- **Confirming (rule 1).** A primary confirms a click only when its buddy, on another rack, says
  that it has stored the very basket that's shown. That basket has the click's change, going by its
  id. The buddy says so only if it holds that basket or a later one from the same pair, and hasn't
  promised to ignore the pair. Its word counts for nothing once the primary knows that it has
  rebooted or retired.
- **Never going back (rule 2).** A server replaces its copy only with a newer one. It answers a
  takeover only after promising to ignore earlier pairs, and tells it what it holds and has
  recorded. It keeps its promises and records for a session, through reboots too, until an hour
  after the latest promise. A takeover needs answers from a majority, and goes on from a copy only
  if it's good. The new pair confirms nothing until its primary has counted a majority as having
  recorded it.
- **No change twice (rule 3).** A basket never holds two changes with one id. Serving a click adds
  its change unless that id is there, and leaves the earlier ones alone.
- **Planned restarts and retirements (rule 4).** A server asks to go down, alone or with its rack,
  only once every server that isn't retired has listed all its sessions within the last second. A
  list doesn't count if its sender is known to have rebooted or retired since. In those lists, each
  unexpired session's current pair is two servers that are staying up, and that hadn't rebooted
  since they were paired. If the pair is recorded and at least 3 seconds old, both list an unexpired
  copy.
- **Keeping a basket (rule 5).** Short of a reboot, a server drops a copy only when it has expired,
  when a later takeover's result is recorded, or an hour after the latest promise. A takeover that's
  told of a good copy never gives the basket up, or starts it empty. If the latest result that it's
  told of is a pair, it gives up only once all the servers have answered or retired.
- **Expiry (rule 11).** A click that reaches an unexpired copy keeps it until 30 minutes after the
  click, answered or not, if its pair was under 30 minutes old. Serving a click keeps the primary's
  copy for 30 minutes from then. Until a copy may be dropped, nothing brings its expiry forward. A
  takeover goes on with the latest expiry that it was told of.
- **Gone (rule 6).** A server says that a basket is gone only once it has counted a majority as
  having recorded that. A takeover starts a basket empty only if no server that answered has
  recorded anything about it, and the visit is under 30 minutes old.
- **Retired servers (rule 7).** A server remembers each retirement that it's told of, through
  reboots too, and never then chooses that server as a buddy. A takeover that has a majority's
  answers doesn't wait for a retired server's.

### Of the simulation
- **A retired server stays down for ever (rule 7).**
- **A rack goes down whole (rules 4 and 9).** When a rack asks to restart, either all its servers
  that aren't retired go from up to down, or nothing changes. They go only if the lists still pass
  with their own taken afresh. The other racks' lists may be up to a second old.
- **The command never exits with 0 after the audit has found a rule broken.**

The claims are in server.stet and its parts, slot.stet, takeover.stet, sweep.stet, basket.stet,
session.stet, cluster.stet, world.stet and its parts, and main.stet. Their terms are defined in
server/assurances.stet, server/keeping.stet and sweep/readiness.stet.

## What's checked during every run
An *audit* checks the first six rules from outside the servers. It knows what each shopper did, and
looks at the servers' copies at each request and reply, each message about a session, each crash,
restart or retirement, and the end. It makes two allowances, for what a server may not have heard of
yet:
- A confirmation may count a copy that had the change, and crashed in the last 2 seconds.
- A planned restart or retirement may count a current copy that crashed on another server in the
  last second, or that expired there in the last 3. It needn't wait for a basket that's lost, or
  that turned up again in the last second.

## What's only tested
### What the proofs leave out
- **Hearing from others.** Only tests show that a server takes proper note of heartbeats, and
  collects the others' answers to a takeover.
- **Confirming.** Only tests show that the buddy's word is under 2 seconds old.
- **No change twice.** Only tests show that a tab sends a repeat under its first id.
- **Planned restarts and retirements.** Only tests show that a pair that's under 3 seconds old has
  both its copies, and that a server goes down only once it has asked to.
- **Expiry.** Only tests show that a tab gives its click's true time, and that the click reaches a
  copy that the next takeover is told of.
- **Retired servers.** Only tests show that every server is told of a retirement, that a takeover
  drops a retired buddy that it had already chosen, and that a restart doesn't wait for a retired
  server.
- **Going down.** Only tests show that a server loses its baskets as it goes down, and that it
  serves nobody while it's down.

### The servers together
- Races between servers are staged by hand. Generated runs add storms of quick reboots, splits and
  racing tabs, and also splits and restarts around the time that sessions expire. Both kinds are run
  with rescues and retirements too, and with restarts of whole racks.
- Staged tests check when a rescue starts, and generated crashes check that a lone crash is repaired
  in time (rule 8).
- Generated busy shops check that a rack goes down within 10 seconds of its turn (rule 10), and a
  script checks that its servers come up together.
- Generated splits check that a basket never expires within 30 minutes of a click (rule 11).
- Generated shops check that nothing in the queue delays the new pairs after a retirement (rule 12).

### The rest of the program
- For each kind of breach that the audit knows, a test has a server commit it in a whole run, and
  expects the "RULE BROKEN" line and exit code 1.
- The report's numbers are worked out again from the run's story, or compared with known runs, and
  its stale notes are compared with a plain model. Its periods with one copy (rule 13) are checked
  on generated runs in which takeovers break off.
- The repair of a pair, a basket's totals, the tabs, the network, scripts and the command line each
  have tests of their own.
- A script in test/ runs the built program on large inputs, and checks that it prints what this page
  shows.
