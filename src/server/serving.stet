// How a server answers clicks: it serves one if it's the session's primary, and otherwise redirects
// the tab, takes the session over or turns the click away.
part of server

pub fn Server.on_request(edit self, request: Request, now: Time) {
  claim keeps_backups(old self, self)

  // Whatever comes of a click, it keeps an unexpired copy whose pair was under 30 minutes old.
  claim if (old self).copy_of(request.visit) is some(before)
      and now < before.expires
      and request.made < before.note.began + 30m {
    @copy_of(request.visit) is some(after) and after.expires >= request.made + 30m
  }

  visit = request.visit
  if edit @slots.get(visit) is some(slot) { slot.count_click(request.made, now) }
  if edit @jobs.get(visit) is some(job) {
    if not job.waiting.any(other => other.id == request.id) { job.waiting.push(request) }
  } else if @led_replica(visit, now) is some(replica) {
    @serve(request, replica, now)
  } else if @newer_note(request) is some(note) {
    @answer(request, :moved(note))
  } else if @can_take_over(visit, now) and not @was_primary_before_reboot(request) {
    @take_over(visit, :click, [request], now)
  } else {
    @answer(request, :elsewhere)
  }
}

fn Server.newer_note(self, request: Request) -> Note? {
  some(:paired(known)) = (try @slots.get(request.visit)).outcome else return none
  if request.note is some(note) and note.term() >= known.term() { none } else { known }
}

// Such a server leaves the request to the buddy, which should still have the basket.
fn Server.was_primary_before_reboot(self, request: Request) -> Bool {
  request.note is some(note) and note.primary.server == @life.server and note.primary != @life
}

// Returns the session's replica if this server may serve from it.
fn Server.led_replica(self, visit: Visit, now: Time) -> Replica? {
  term = try @won.get(visit)
  slot = try @slots.get(visit)
  if slot.promised != term or now >= term.began + term_limit { return none }
  try slot.live_replica(now)
}

// Even a look at the basket goes through the buddy. Otherwise a primary that had been replaced
// without knowing it would show an old basket.
fn Server.serve(edit self, request: Request, take replica: Replica, now: Time) {
  proved require not @jobs.has(request.visit) and @led_replica(request.visit, now) == replica

  claim keeps_backups(old self, self)

  // The next revision adds the click's change, unless it's a repeat, and nothing else.
  claim (old self).copy_of(request.visit) is some(before)
    and @copy_of(request.visit) is some(after)
    and after.note == before.note
    and after.revision == before.revision + 1
    and after.expires == max(before.expires, now + 30m)
    and after.basket.changes
      == if request.change is some(change) and not before.basket.has(change.id) {
        before.basket.changes + [change]
      } else {
        before.basket.changes
      }

  // Serving doesn't keep it until its slot may be forgotten.
  claim @copy_of(request.visit) is some(after)
    and after.expires <= max((old replica).expires, after.note.began + 30m + 30m)

  // The buddy has 2 seconds to acknowledge it.
  claim @jobs.get(request.visit) is some(job) and job.deadline == now + 2s

  if request.change is some(change) { replica.basket.apply(change) }
  replica.revision += 1
  replica.expires = now + idle_limit
  @hold_own(request.visit, replica)
  @start_job(request.visit, replica.term(), :storing(replica), [request], now)
}
