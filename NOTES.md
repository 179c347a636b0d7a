# Notes

## Open questions
None.

## Rules that must always hold
1. When the shop confirms my change, two servers on different racks hold it.
2. No tab, however old, shows me or brings back a basket that lacks a change that was confirmed
   before I clicked.
3. No change of mine is applied twice, however often it's sent.
4. A planned restart waits until every unexpired session has two copies on other servers. For a
   rack's restart, those are on other racks.
5. My basket lasts until it expires, unless both servers that hold it crash. Lost messages, split
   networks and planned restarts never cost me it.
6. Once I'm told that my basket is gone, it stays gone.
7. A running server retires only once every unexpired session has two copies elsewhere. A retired
   server never comes back, and no restart or "gone" answer waits for it.
8. With `--rescue-after`, no message faults or splits, and a majority up, a lone crash leaves no
   basket with one copy for longer than that time plus 5 seconds.
9. A rack's servers go down for its restart together, or not at all.
10. In the default shop, with every server up and no message faults or splits, a rack goes down
    within 10 seconds of its turn, if two other racks are left.
11. Without crashes or message faults, a split never expires my basket within 30 minutes of a click
    that reached it while its pair was under 30 minutes old.
12. A waiting restart or retirement never delays the new pairs that follow a retirement.
13. The report counts a basket's time with one copy once, and never says that it was lost if its
    shopper got it back afterwards.

The first six hold through every rescue and retirement, even if the silent primary was only cut off.

## Other rules that a user would notice
### Decided by the owner
- **A new pair needs a majority,** or two servers that can't hear each other could each choose a new
  buddy, and the basket would fork. That's more than half of the servers that the shop began with,
  retired or not, and they write its names on disk. Without them, no session is opened or moved.
- **Without a majority, a pair serves until it's 30 minutes old.** It then has to be chosen again,
  so that servers can forget old pairs after an hour. Its clicks go unanswered, and if that lasts,
  the basket expires though its shopper keeps clicking and both its servers are up.
- **A server that can't tell whether the basket has moved doesn't answer.** So even a younger pair
  stops serving once either server has answered a takeover, until a majority is in reach. Its clicks
  still count.
- **Baskets don't survive a reboot.** If both holders crash before a new buddy has a copy, the
  basket is lost, and the shopper is told that it's gone.
- **"Every unexpired session" means the whole shop's.** A planned restart or retirement also waits
  for sessions that its server never held, and so it waits while any other server is down or out of
  reach, unless that one is retired. All the rest have to answer within one second, so with 100
  servers and a fifth of all messages lost and another delayed, it may wait indefinitely. It doesn't
  wait for a basket that's already lost.
- **A crash just before a confirmation, a restart or a retirement may be missed.** A server knows of
  it only once a heartbeat tells of the reboot, or the crashed server is retired. A confirmation
  rests on word from the buddy that is under 2 seconds old, and a restart or a retirement on word
  that is under 1 second old from every server that isn't retired. For the same reason, those two
  may miss a lost basket that a message on its way brought back within that second. They may also
  miss a copy that expired in the last 3 seconds, while a click that the buddy never heard of kept
  the other.
- **All the simulated servers read one clock.** Expiry relies on that.
- **A restart that's queued ahead of its server's retirement goes ahead.** It counts as one, and the
  server is retired as it goes down. Its other queued restarts are dropped then.
- **A restart doesn't wait merely because it would leave no majority up.** No session is then opened
  or moved for its 10 seconds.
- **With only one other rack left, a rack's restart waits until every session has expired,** since
  they have no two racks to go to. The rack goes on serving, and holds up the queue.
- **A click in a session's last few seconds may reach it too late,** as when the tab first spends 2
  seconds on a primary that's restarting or retired.
- **If an unanswered click reached only one copy,** one crash may lose the basket once the other has
  expired.
- **A replaced server's copy doesn't save a basket,** even if that server never crashed.

### A rack's restart
- Its turn comes when it's first in the queue, and the restart before it is over.
- It's for the rack's servers that aren't retired when they go down. If all are retired, the cue
  does nothing and adds no line, and one that's queued is dropped.
- Each server that goes down counts as one planned restart, whose wait runs from the cue.
- The story tells of them going down, and coming up, in order of number. One that was waiting to
  retire is retired after they have all gone down, and doesn't come up.
- Starting one of them early leaves the others down, and the next in the queue waits for those.

### Rescue and retirement
- A buddy counts its primary's silence from when it last received a heartbeat, however delayed, or
  from when their pair began if that's later. It looks once a second. A rescue that's under way
  may finish though the primary is heard again.
- A rescue counts under "by promoting the backup". A takeover that a click starts isn't a rescue,
  nor is one that follows a heartbeat from the rebooted primary, nor one by a former buddy that
  hadn't heard that it was replaced.
- A primary whose buddy is retired chooses another at once. That isn't a rescue either.
- A buddy that's waiting to restart or retire still rescues its sessions, and then hands them on.
- After a retirement, a server that's waiting to go also replaces its retired buddy, and is chosen
  as a buddy if no other has answered yet. It hands those sessions on too.
- After a retirement, the next restart or retirement holds back for a second, so rescues can finish.
  One whose sweep is already under way needn't.
- Servers send nothing to a retired server, and ignore its messages that are still on their way.
- A tab that tries any server tries one that isn't retired. It does so straight away if its note
  names only retired servers.
- A cue that does nothing because its server is retired, or waits to be, adds no line to the story.
- "Longest wait" is of restarts alone, and "(to retire)" follows each server that waits to retire.
- In `run`, a crash just before a retirement comes in the same millisecond.

### The rest
- A session expires 30 minutes after its last request, and a look at the basket counts as one.
- Answered or not, a click counts for each unexpired copy that it reaches, if that copy's pair was
  under 30 minutes old. It counts from when its tab first sent it, by the servers' clock, or from
  when a primary served it. A new pair gets the latest expiry of the copies that it was told of.
- A shopper can't tell an expired basket from a lost one: both are "gone". Saying so can need an
  answer from every server that isn't retired, so while one is down the click may go unanswered.
- Each shopper makes one visit. Once the basket is gone, later clicks don't open another.
- Removing more of an item than the basket has leaves none of it.
- A tab sends one click at a time, and gives up after 30 seconds. A click that it gave up on may
  still take effect, once.
- A new tab starts with the newest note of the shopper's other tabs. `resend` in a tab that has made
  no change is a `view`.
- A server counts as silent after 5 seconds without a heartbeat.
- While a primary is down, its idle sessions have one copy until a click comes, it starts again or
  they are rescued.
- A primary that was cut off and replaced may take its sessions back, with their newest baskets.
- Planned restarts happen one at a time, in order, and each takes 10 seconds. One that a crash
  interrupts is asked for again. If the other servers that aren't retired are all on one rack, it
  waits until every session has expired, and its server goes on serving.
- Crashing a server that's already down does nothing, even during its planned restart. Starting
  it ends that restart early.
- A new split replaces the one before it. A message that a split blocks counts as lost.
- A script's lines needn't be in order of time. Times go up to a year.
- A run ends a minute after its last cue, finished click, planned restart or retirement.
- In the report, a basket is preserved if at the end a server has an unexpired copy, with all its
  confirmed changes, that no later pair has superseded. It came through a crash if a server crashed
  with any copy of it. A note is stale if the session has had a new pair since, even of the same two
  servers.
- A period with one copy goes on while the basket is only in a message on its way, and then names
  the server that got it.
- There are 2 to 26 racks, named by letter, with 1 to 255 servers in each.
