# Shopping Session Buddies

Simulated web servers pair up to protect shopping baskets. Each basket lives on a primary and on a
buddy in another rack, and each browser tab carries a note that names the two. The command puts them
through crashes, message faults, network splits and planned restarts. It reports the baskets that
were preserved, the stale notes, and the periods with only one copy.

## Running it

    stet build -o tmp/buddies
    tmp/buddies run                             # an hour of made-up shoppers and trouble
    tmp/buddies run --seed 7 --loss 20 --trace  # another, with every event told
    tmp/buddies play scripts/old-tab.txt        # a story that's written by hand
    tmp/buddies run --help                      # all the options

The same options always give the same run. The first of those prints:

    Shop         6 servers on 3 racks, seed 1, 1h01m00.000s simulated
    Baskets      198 preserved (170 through a crash), 102 expired, 0 lost, 0 never confirmed
    Clicks       2,754 confirmed, 66 found the basket gone, 0 unanswered
    Stale notes  349 clicks carried one, 245 redirects sent
    New pairs    463 by promoting the backup, 413 otherwise
    One copy     582 periods, 2h26m32.802s in all
                 shopper128 on b1: 52.805s from 33m56.543s, until it had a new buddy
                 shopper158 on b1: 52.621s from 33m56.543s, until it had a new buddy
                 shopper65 on b1: 52.618s from 33m56.543s, until it had a new buddy
                 and 579 more, none longer
    Machines     12 crashes, 6 planned restarts (longest wait 2.382s)
    Messages     151,043 sent, 4,895 lost, 2,908 duplicated, 2,929 delayed
    Rules        all held

It exits with 0 if the rules in NOTES.md held, 1 if one broke, 2 for bad input, and 3 if the output
couldn't be written. A basket that's lost because both its servers crashed breaks no rule.

An hour with 50,000 shoppers takes about half a minute and 600 MB. Time also grows with the square of
the number of servers: an hour with 100 takes about 15 seconds.

### Scripts
Each line of a script is a time, such as `500ms` or `1m30s`, and one of these. `#` starts a comment,
and `play -` reads standard input. scripts/ has three examples.

| Cue | What happens |
|-|-|
| `ann/1 add 2 tea`, `ann/1 remove 1 tea` | Ann changes her basket in her tab 1 |
| `ann/1 view` | The tab looks at the basket |
| `ann/1 resend` | The tab submits its last change again, with the note that it had then |
| `crash a1`, `start a1` | Server 1 of rack a loses its memory, and stays down until it's started |
| `restart a1` | A restart is planned. It happens when the shop is ready |
| `split a1 b2`, `heal` | Those servers are cut off from the others, but not from browsers |
| `wait` | Nothing, but the run lasts until then |

The seed decides where a session opens, so play a script's first lines to see which server to crash.

## How it works
- **A click** goes to the note's primary, which answers once its buddy has stored the result. A
  basket remembers each change's id, so a repeat does nothing.
- **If the primary doesn't answer,** the tab tries the buddy, which takes the session over. It gets
  a promise from a majority to ignore the old pair, copies the newest basket to a new buddy, and has
  a majority record the new pair. Only then does it confirm anything.
- **A note is only a hint.** A server that knows of a newer pair redirects the tab. One that doesn't
  can do no harm, since it can't answer without its buddy or a majority.
- **Without a click,** a primary replaces a silent buddy, and either holder finds a new one when
  its partner comes back empty.
- **Before a planned restart,** the server sweeps every server's list of sessions. It has a new pair
  chosen for each that it holds or that has one copy, and restarts when a sweep finds none.

A server's rules are in src/server.stet and src/server/, with their decisions in slot.stet,
takeover.stet and sweep.stet. tab.stet is the browser, world.stet the simulation, and audit.stet the
observer that checks the rules.

## What's proved, and what isn't
These parts of one server's rules are proved for every input:
- A basket never holds a change twice. A new change is added, and the earlier ones are left alone.
- A note's two servers are on different racks.
- While a server remembers a session, it never goes back on a promise. It refuses a copy from a pair
  that it has promised to ignore, and never stores an older copy over a newer one.
- A takeover's verdict needs the votes of a majority. It never goes on from a copy that has expired
  or that a voter knows to be superseded. It never gives a session up, or starts it empty, if a
  voter has a good copy.
- A sweep passes a session that anyone holds only if each of its current pairs is made of two
  servers on the list of those staying up. Making that list, and collecting what each server
  holds, is only tested.

That the servers together keep the six rules in NOTES.md is **tested, not proved**. The audit checks
them during every run, from outside the servers. The tests stage particular races by hand, and run
generated storms of quick reboots, splits and racing tabs. Expiry, repair, the tabs, the report and
the command line are only tested too.
