# Shopping Session Buddies

Simulated web servers pair up to protect shopping baskets. Each basket lives on a primary and on a
buddy in another rack, and each browser tab carries a note that names the two. The command puts them
through crashes, message faults, network splits, planned restarts and retirements. It reports the
baskets that were preserved, the stale notes, and the periods with only one copy.

## Running it

    stet build -o tmp/buddies
    tmp/buddies run                             # an hour of made-up shoppers and trouble
    tmp/buddies run --seed 7 --loss 20 --trace  # another, with every event told
    tmp/buddies play scripts/old-tab.txt        # a story that's written by hand
    tmp/buddies run --help                      # all the options

The same options always give the same run. The first of those prints:

    Shop         6 servers on 3 racks, seed 1, 1h01m00.000s simulated
    Baskets      198 preserved (178 through a crash), 102 expired, 0 lost, 0 never confirmed
    Clicks       2,754 confirmed, 66 found the basket gone, 0 unanswered
    Stale notes  356 clicks carried one, 253 redirects sent
    New pairs    469 by promoting the backup, 411 otherwise
    One copy     596 periods, 2h30m44.848s in all
                 shopper128 on b1: 52.805s from 33m56.543s, until it had a new buddy
                 shopper158 on b1: 52.621s from 33m56.543s, until it had a new buddy
                 shopper65 on b1: 52.618s from 33m56.543s, until it had a new buddy
                 and 593 more, none longer
    Machines     12 crashes, 6 planned restarts (longest wait 2.382s)
    Messages     151,079 sent, 4,875 lost, 2,909 duplicated, 2,931 delayed
    Rules        all held

It exits with 0 if the rules that it checks held, 1 if one broke, 2 for bad input, and 3 if the
output couldn't be written (141 for a closed pipe). A run checks rules 1 to 6 in NOTES.md, so
"all held" says nothing of the later rules. Baskets don't survive a reboot, and one that's lost
because both its servers crashed before a new buddy had a copy breaks no rule.

The report stops counting a copy once any server has recorded a later pair. Until a majority has,
the copy may yet be used, and if a basket that seemed lost comes back from it, it counts for all
that time. **If the run ends before then, it doesn't count,** so a basket that a longer run would
get back can be reported lost.

An hour with 50,000 shoppers takes about half a minute and 600 MB. Time also grows with the square
of the number of servers: an hour with 100 takes about 15 seconds.

### Clicks during a split
A server that has answered a takeover can't tell whether the basket has since moved. So if a split
breaks a takeover off, **clicks get no answer until a majority is in reach again,** even if both the
basket's servers are up and can hear each other. Each click still keeps the unexpired copies that it
reaches for 30 minutes, as long as their pair is under 30 minutes old.

### Rescue and retirement
With `--rescue-after TIME` (5s or more), a buddy that hears no heartbeat from its primary for that
long takes over their unexpired sessions without a click. That doesn't prolong them. Default runs
with seeds 1 to 200 lose 820 baskets, or 171 with `--rescue-after 5s`.

The cue `retire a1` takes a server out of the shop for good. One that's up waits in the queue of
planned restarts. One that's down, or goes down while it waits, is retired at once, and its sessions
are rescued straight away, with or without the option, and whatever is waiting in the queue.
`run --retirements N` retires N servers at drawn times, each with an even chance of crashing just
before.

**A new pair needs a majority,** which writes its names on disk, or the basket could fork. That's
more than half of the servers that the shop began with, retired or not. So each retirement
leaves one fewer that can be down: once two of six have gone, opening or moving a session takes all
four of the rest. A script or a run that would leave no majority is bad input.

With the option or any retirement, a "Rescues" row says how many of the new pairs rescues made.
"Machines" lists the retired servers, and marks those that still wait with "(to retire)".

### Scripts
Each line of a script is a time, such as `500ms` or `1m30s`, and one of these. `#` starts a comment,
and `play -` reads standard input. scripts/ has three examples.

| Cue | What happens |
|-|-|
| `ann/1 add 2 tea`, `ann/1 remove 1 tea` | Ann changes her basket in her tab 1 |
| `ann/1 view` | The tab looks at the basket |
| `ann/1 resend` | The tab submits its last change again, with the note that it had then |
| `crash a1`, `start a1` | Server 1 of rack a loses its memory, and stays down until it's started |
| `restart a1` | A restart is planned. It happens when the shop is ready |
| `restart rack a` | The same for a whole rack. Its servers go down together, for 10 seconds |
| `retire a1` | The server leaves for good: at once if it's down, or else when the shop is ready |
| `split a1 b2`, `heal` | Those servers are cut off from the others, but not from browsers |
| `wait` | Nothing, but the run lasts until then |

The seed decides where a session opens, so play a script's first lines to see which server to crash.

A rack's restart takes one place in the queue of planned restarts. It waits while any server is
down, and leaves retired servers out. `start a1` ends a1's part early. "Machines" counts a planned
restart for each server that goes down, and lists a rack that still waits as `rack a`. Its sessions
need two other racks to go to, so with only one other rack left it waits until they have all expired.
Meanwhile it goes on serving, and holds up the queue.

## How it works
- **A click** goes to the note's primary, which answers once its buddy has stored the result. A
  basket remembers each change's id, so a repeat does nothing.
- **If the primary doesn't answer,** the tab tries the buddy, which takes the session over. It gets
  a promise from a majority to ignore the old pair, copies the newest basket to a new buddy, and has
  a majority record the new pair. Only then does it confirm anything.
- **A note is only a hint.** A server that knows of a newer pair redirects the tab. One that doesn't
  can do no harm, since it can't answer without its buddy or a majority.
- **Without a click,** a primary chooses a new pair if its buddy is silent or has missed a store,
  and either holder does when its partner comes back empty or is retired. A rescue is the same
  takeover that a click would start, so it's safe even if the primary was only cut off.
- **Before a planned restart or retirement,** the server sweeps every server's list of sessions. It
  has a new pair chosen for each that it holds or that has one copy, and goes down when a sweep
  finds none.
- **Before a rack's restart,** all its servers turn new sessions away, and the first sweeps for them
  all. The others may have crashed or taken a copy since they answered, so the operator looks at
  each directly, checks the sweep again with what they have now, and takes them down in that moment.
- **Every server is told of a retirement** as it happens, even if it's down or cut off. From then on
  it doesn't write to the retired server, listen to it or wait for it.

A server's rules are in src/server.stet and src/server/, with their decisions in slot.stet,
takeover.stet and sweep.stet. tab.stet is the browser, world.stet the simulation, and audit.stet the
observer that checks the rules.

## What's proved, and what isn't
Nearly all the proofs are about one server at a time, whatever it's sent and in whatever order. That
the servers **together** keep the rules in NOTES.md is **tested, not proved**. So is that
anything gets done: a server that never answered would meet most of the claims.

A server goes by what it has heard, so no proof rules out a crash that it hasn't heard of yet. That
it takes proper note of heartbeats, and collects the others' answers to a takeover, is only tested.

### Proved of each server
A *pair* is a session's primary and buddy. A *takeover* chooses a new pair, or finds that the basket
is gone. A copy is *good* if it's unexpired, and no server that answered the takeover has recorded
that the copy's pair was replaced or given up.

- **Confirming (rule 1).** A primary confirms a click only when its buddy, on another rack, says
  that it has stored the very basket that's shown. That basket has the click's change, going by its
  id. The buddy says so only if it holds that basket or a later one from the same pair, and hasn't
  promised to ignore the pair. Its word counts for nothing once the primary knows that it has
  rebooted or retired. That its word is under 2 seconds old is only tested.
- **Never going back (rule 2).** A server replaces its copy only with a newer one. It answers a
  takeover only after promising to ignore earlier pairs, and tells it what it holds and has
  recorded. It keeps its promises and records for a session, through reboots too, until an hour
  after the latest promise. A takeover needs answers from a majority, and goes on from a copy only
  if it's good. The new pair confirms nothing until its primary has counted a majority as having
  recorded it.
- **No change twice (rule 3).** A basket never holds two changes with one id. Serving a click adds
  its change unless that id is there, and leaves the earlier ones alone. That a tab sends a repeat
  under its first id is only tested.
- **Planned restarts and retirements (rule 4).** A server asks to go down, alone or with its
  rack, only once every server that isn't retired has listed all its sessions within the last
  second. A list doesn't count if its sender is known to have rebooted or retired since. In those
  lists, each unexpired session's current pair is two servers that are staying up, and that hadn't
  rebooted since they were paired. If the pair is recorded and at least 3 seconds old, both list an
  unexpired copy. That a younger pair has both its copies is only tested.
- **Keeping a basket (rule 5).** Short of a reboot, a server drops a copy only when it has expired,
  when a later takeover's result is recorded, or an hour after the latest promise. A takeover that's
  told of a good copy never gives the basket up, or starts it empty. If the latest result that it's
  told of is a pair, it gives up only once all the servers have answered or retired.
- **Expiry (rule 11).** A click that reaches an unexpired copy keeps it until 30 minutes after the
  click, answered or not, if its pair was under 30 minutes old. Serving a click keeps the primary's
  copy for 30 minutes from then. Until a copy may be dropped, nothing brings its expiry forward. A
  takeover goes on with the latest expiry that it was told of. That a tab gives its click's true
  time, and that the click reaches a copy that the next takeover is told of, are only tested.
- **Gone (rule 6).** A server says that a basket is gone only once it has counted a majority as
  having recorded that. A takeover starts a basket empty only if no server that answered has
  recorded anything about it, and the visit is under 30 minutes old.
- **Retired servers (rule 7).** A server remembers each retirement that it's told of, through
  reboots too, and never then chooses that server as a buddy. A takeover that has a majority's
  answers doesn't wait for a retired server's. That every server is told, that a takeover drops a
  buddy that it had already chosen, and that a restart doesn't wait for a retired server are only
  tested.

### Proved of the simulation
- **A retired server stays down for ever (rule 7).**
- **A rack goes down whole (rules 4 and 9).** When a rack asks to restart, either all its servers
  that aren't retired go from up to down, or nothing changes. They go only if the lists still pass
  with their own taken afresh. The other racks' lists may be up to a second old.
- **The command never exits with 0 after the audit has found a rule broken.**

That a restart starts only when it's asked for in that way, that a server loses its baskets as it
goes down, and that it serves nobody while it's down are only tested.

The claims are in server.stet and its parts, slot.stet, takeover.stet, sweep.stet, basket.stet,
session.stet, cluster.stet, world.stet and main.stet. server/assurances.stet and server/keeping.stet
define their terms.

### Checked during every run
The audit checks the first six rules from outside the servers. It knows what each shopper did, and looks at the servers' copies at
each request and reply, each message about a session, each crash, restart or retirement, and the
end. It makes two allowances, for what a server may not have heard of yet:
- A confirmation may count a copy that had the change, and crashed in the last 2 seconds.
- A planned restart or retirement may count a current copy that crashed on another server in the
  last second, or that expired there in the last 3. It needn't wait for a basket that's lost, or
  that turned up again in the last second.

### Only tested
- The servers together: races that are staged by hand, and generated storms of quick reboots, splits
  and racing tabs, and splits and restarts around the time that sessions expire. Both kinds are also
  run with rescues and retirements, and with restarts of whole racks.
- That a split never expires a basket within 30 minutes of a click (rule 11), in generated splits.
- That nothing in the queue delays the new pairs after a retirement (rule 12), in generated shops.
- That a rack goes down within 10 seconds of its turn (rule 10), in generated busy shops, and that
  its servers come up together.
- When a rescue starts, and that a lone crash is repaired in time (rule 8), on generated crashes.
- The audit itself. For each kind of breach, a test has a server commit it in a whole run, and
  expects the "RULE BROKEN" line and exit code 1.
- The report. Its numbers are worked out again from the run's story, or compared with known runs,
  and stale notes with a plain model. Its periods with one copy (rule 13) are checked on generated
  runs in which takeovers break off.
- Repair, a basket's totals, the tabs, the network, scripts and the command line.
