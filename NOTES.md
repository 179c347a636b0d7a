# Notes

## Rules that must always hold
1. When the shop confirms my change, two servers on different racks hold it.
2. No tab, however old, shows me or brings back a basket that lacks a change that was confirmed
   before I clicked.
3. No change of mine is applied twice, however often it's sent.
4. A planned restart, or a running server's retirement, waits until every unexpired session has two
   copies on other servers. For a rack's restart, those are on other racks.
5. My basket lasts until it expires, unless both servers that hold it crash. Lost messages, split
   networks and planned restarts never cost me it.
6. Once I'm told that my basket is gone, it stays gone.
7. A retired server never comes back, and no restart or "gone" answer waits for it.
8. With `--rescue-after`, no message faults or splits, and a majority up, a lone crash leaves no
   basket with one copy for longer than that time plus 5 seconds.
9. A rack's servers go down for its restart together, or not at all.
10. In the default shop, with every server up and no message faults or splits, a rack goes down
    within 10 seconds of its turn, if two other racks are left.
11. Without crashes or message faults, a split never expires my basket within 30 minutes of a click
    that reached it while its pair was under 30 minutes old.
12. A waiting restart or retirement never delays the new pairs that follow a retirement.
13. The report counts a basket's time with one copy once, and never says that it was lost if its
    shopper got it back afterwards.

Rules 1 to 6 hold through every rescue and retirement, even if the silent primary was only cut off.

## Other rules that a user would notice
The owner decided those that begin in bold.

### Clicks and tabs
- Each shopper makes one visit. Once the basket is gone, later clicks don't open another.
- A shopper can't tell an expired basket from a lost one: both are "gone". Saying so can need an
  answer from every server that isn't retired, so while one is down the click may go unanswered.
- Removing more of an item than the basket has leaves none of it.
- A tab sends one click at a time, and gives up after 30 seconds. A click that it gave up on may
  still take effect, once.
- A new tab starts with the newest note of the shopper's other tabs. `resend` in a tab that has made
  no change is a `view`.
- A tab that tries any server tries one that isn't retired. It does so straight away if its note
  names only retired servers.

### Expiry
- A look at the basket keeps a session as a change does. A click's 30 minutes run from when its tab
  first sent it, or from when a primary served it.
- **All the simulated servers read one clock,** and so do the tabs. Expiry relies on that.
- **Without a majority, a pair serves until it's 30 minutes old.** It then has to be chosen again,
  so that servers can forget old pairs after an hour. Its clicks go unanswered, and if that lasts,
  the basket expires though its shopper keeps clicking and both its servers are up.
- **A click in a session's last few seconds may reach it too late,** as when the tab first spends 2
  seconds on a primary that's restarting or retired.
- **If an unanswered click reached only one copy,** one crash may lose the basket once the other has
  expired.

### Crashes and splits
- **A crash just before a confirmation, a restart or a retirement may be missed.** A server knows of
  it only once a heartbeat tells of the reboot, or the crashed server is retired. A confirmation
  rests on word from the buddy that is under 2 seconds old, and a restart or a retirement on word
  that is under 1 second old from every server that isn't retired. For the same reason, those two
  may miss a lost basket that a message on its way brought back within that second. They may also
  miss a copy that expired in the last 3 seconds, while a click that the buddy never heard of kept
  the other.
- **A replaced server's copy doesn't save a basket,** even if that server never crashed.
- A server counts as silent after 5 seconds without a heartbeat.
- While a primary is down, its idle sessions have one copy until a click comes, it starts again or
  they are rescued.
- A primary that was cut off and replaced may take its sessions back, with their newest baskets.
- A new split replaces the one before it.

### Planned restarts
- They happen one at a time, in order, and each takes 10 seconds. A turn comes when the restart is
  first in the queue, and the one before it is over. One that a crash interrupts is asked for again.
- **"Every unexpired session" means the whole shop's.** A planned restart or retirement also waits
  for sessions that its server never held, and so it waits while any other server is down or out of
  reach, unless that one is retired. All the rest have to answer within one second, so with 100
  servers and a fifth of all messages lost and another delayed, it may wait indefinitely. It doesn't
  wait for a basket that's already lost.
- **A restart may leave no majority up.** No session is then opened or moved for its 10 seconds.
- If the other servers that aren't retired are all on one rack, a server's restart waits until every
  session has expired, and the server goes on serving.
- Crashing a server that's already down does nothing, even during its planned restart. Starting it
  ends its own restart early. The rest of its rack stays down, and the queue waits for those.
- A rack's restart is for those of its servers that aren't retired when they go down. If all are
  retired, one that's queued is dropped.

### Rescues
- A buddy counts its primary's silence from when it last received a heartbeat, however delayed, or
  from when their pair began if that's later. It looks once a second. A rescue that's under way
  may finish though the primary is heard again.
- A buddy that's waiting to restart or retire still rescues its sessions, and then hands them on.
- A takeover that a click starts isn't a rescue, nor is one that follows a heartbeat from the
  rebooted primary, nor one by a former buddy that hadn't heard that it was replaced, nor one by a
  primary whose buddy is retired.

### Retirements
- **A restart that's queued ahead of its server's retirement counts as a restart,** and the server
  is retired as it goes down. Its other queued restarts are dropped then. If it goes with its rack,
  it's retired once they have all gone down.
- A primary whose buddy is retired chooses another at once, even if it's waiting to go itself. After
  a retirement, a server that's waiting to go is also chosen as a buddy, if no other has answered
  yet. Either way, it then hands those sessions on.
- After a retirement, the next restart or retirement holds back for a second, so rescues can finish.
  One whose sweep is already under way needn't.
- In `run`, a crash just before a retirement comes in the same millisecond.

### Scripts and the report
- There are 2 to 26 racks, named by letter, with 1 to 255 servers in each.
- A script's lines needn't be in order of time. Times go up to a year.
- A run ends a minute after its last cue, finished click, planned restart or retirement.
- A cue that does nothing because its server is retired or waits to be, or its whole rack is
  retired, adds no line to the story.
- The story tells of a rack's servers going down, and coming up, in order of number.
- A basket is preserved if at the end a server has an unexpired copy, with all its confirmed
  changes, that no later pair has superseded. It came through a crash if a server crashed with any
  copy of it.
- A note is stale if the session has had a new pair since, even of the same two servers.
- A rescue counts under "by promoting the backup".
- A period with one copy goes on while the basket is only in a message on its way, and then names
  the server that got it.
- "Longest wait" is of restarts alone, and a wait runs from its cue.
- A message that a split blocks counts as lost.
