# Notes

## Open questions
The spec is a short brief. These readings of it are mine, and the owner may want others.

- **Who may take a session over?** Two servers that can't hear each other could each choose a new
  buddy, and the basket would fork. So a new pair needs the agreement of more than half of all the
  servers, which write its names on disk. Without that majority, no session is opened or moved.
- **Should a pair serve for as long as there's no majority?** It serves until it's 30 minutes old,
  and then has to be chosen again, so that servers can forget old pairs after an hour. Without a
  majority its clicks then go unanswered, and if that lasts, the basket expires though its shopper
  keeps clicking and both its servers are up. The alternative is to keep every pair on disk until
  all the servers agree that its session is over.
- **Do baskets survive a reboot?** No, they are kept in memory. If both holders crash before a new
  buddy has a copy, the basket is lost, and the shopper is told that it's gone.
- **Does "every unexpired session" mean the whole shop's?** I take it so. A planned restart also
  waits for sessions that the restarting server never held, and so it waits while any other server
  is down or out of reach. Every server has to answer within one second, so with 100 servers and a
  fifth of all messages lost and another delayed, it may wait indefinitely. It doesn't wait for a
  basket that's already lost.
- **What about a crash just before a confirmation or a restart?** A server knows of it only once a
  heartbeat tells of the reboot. A confirmation rests on word from the buddy that is under 2 seconds
  old, and a restart on word from every server that is under 1 second old. For the same reason, a
  restart may miss a lost basket that a message on its way brought back within that second. It may
  also miss a copy that expired in the last 3 seconds, while a click that the buddy never heard of
  kept the other. To rule that out, the shop would have to hold clicks back during a sweep.
- **Do clocks agree?** All the simulated servers read one clock. Expiry relies on that.

## Rules that must always hold
1. When the shop confirms my change, two servers on different racks hold it.
2. No tab, however old, shows me or brings back a basket that lacks a change that was confirmed
   before I clicked.
3. No change of mine is applied twice, however often it's sent.
4. A planned restart waits until every unexpired session has two copies on other servers.
5. My basket lasts until it expires, unless both servers that hold it crash. Lost messages, split
   networks and planned restarts never cost me it.
6. Once I'm told that my basket is gone, it stays gone.

## Other rules that a user would notice
- A session expires 30 minutes after its last request, and a look at the basket counts as one. A
  click that isn't confirmed may or may not count.
- A shopper can't tell an expired basket from a lost one: both are "gone". Saying so can need an
  answer from every server, so while one is down the click may go unanswered instead.
- Each shopper makes one visit. Once the basket is gone, later clicks don't open another.
- Removing more of an item than the basket has leaves none of it.
- A tab sends one click at a time, and gives up after 30 seconds. A click that it gave up on may
  still take effect, once.
- A new tab starts with the newest note of the shopper's other tabs. `resend` in a tab that has made
  no change is a `view`.
- A server counts as silent after 5 seconds without a heartbeat.
- While a primary is down, its idle sessions have one copy until a click comes or it starts again.
- A primary that was cut off and replaced may take its sessions back, with their newest baskets.
- Planned restarts happen one at a time, in order, and each takes 10 seconds. One that a crash
  interrupts is asked for again. With just two servers, it waits until every session has expired.
- Crashing a server that's already down does nothing, even during its planned restart. Starting
  it ends that restart early.
- A new split replaces the one before it. A message that a split blocks counts as lost.
- A script's lines needn't be in order of time. Times go up to a year.
- A run ends a minute after its last cue, finished click or planned restart.
- In the report, a basket is preserved if at the end a server has an unexpired copy, with all its
  confirmed changes, that no later pair has superseded. It came through a crash if a server crashed
  with any copy of it. A note is stale if the session has had a new pair since, even of the same two
  servers.
- There are 2 to 26 racks, named by letter, with 1 to 255 servers in each.
