# Notes

## Open questions
The spec is a short brief. These readings of it are mine, and the owner may want others.

- **Who may take a session over?** Two servers that can't hear each other could each choose a new
  buddy, and the basket would fork. So a new pair needs the agreement of more than half of all the
  servers, which write its names on disk. Without that majority, existing pairs carry on, but no
  session is opened or moved.
- **Do baskets survive a reboot?** No, they are kept in memory. If both holders crash before a new
  buddy has a copy, the basket is lost, and the shopper is told that it's gone.
- **Does "every unexpired session" mean the whole shop's?** I take it so. A planned restart also
  waits for sessions that the restarting server never held, and so it waits while any other server
  is down or out of reach. It doesn't wait for a basket that's already lost.
- **What about a crash just before a confirmation or a restart?** No server can know of it yet. A
  confirmation rests on word from the buddy that is under 2 seconds old, and a restart on word from
  every server that is under 1 second old.
- **Do clocks agree?** All the simulated servers read one clock. Expiry relies on that.

## Rules that must always hold
1. When the shop confirms my change, two servers on different racks hold it.
2. No tab, however old, shows me or brings back a basket that lacks something I was already shown.
3. No change of mine is applied twice, however often it's sent.
4. A planned restart waits until every unexpired session has two copies on other servers.
5. My basket lasts until it expires, unless both servers that hold it crash. Lost messages, split
   networks and planned restarts never cost me it.
6. Once I'm told that my basket is gone, it stays gone.
