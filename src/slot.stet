// What one server keeps about one session, and the only ways in which that can change. The promise
// and the outcome are on disk. The replica is in memory.
import ./session { Outcome, Replica, Term, Time, idle_limit, term_limit }

pub type Slot {
  // The server takes no part in any term before this one.
  pub readonly promised: Term,
  pub readonly outcome: Outcome? = none,
  pub readonly replica: Replica? = none,
}
  claim if @outcome is some(outcome) { outcome.term() <= @promised }
  claim if @replica is some(replica) { replica.term() <= @promised }

  // A server keeps no replica that it knows to be superseded.
  claim if @replica is some(replica) and @outcome is some(outcome) {
    replica.term() >= outcome.term()
  }

  // A promise is never taken back, and an outcome never gives way to an earlier one.
  claim every method { @promised >= old @promised }
  claim every method {
    if old @outcome is some(before) { @outcome is some(after) and after.term() >= before.term() }
  }

pub fn Slot.new(promised: Term) -> Slot { Slot { promised } }

pub fn Slot.live_replica(self, now: Time) -> read Replica? {
  replica = try @replica
  if now < replica.expires { replica } else { none }
}

// Promises to ignore every term before this one. Returns false if it comes too late.
pub fn Slot.promise(edit self, term: Term) -> Bool {
  claim result == (term >= old @promised)
  claim if result { @promised == term }
  claim @outcome == old @outcome and @replica == old @replica

  if term < @promised { return false }
  @promised = term
  true
}

// Returns whether the server now holds this replica, or a later revision from the same term.
pub fn Slot.hold(edit self, take replica: Replica) -> Bool {
  // A primary that has been overruled can't get a change stored.
  claim result == ((old replica).term() >= old @promised)
  claim if not result { self == old self }
  claim if result {
    @replica is some(held)
      and held.term() == (old replica).term()
      and (held.prolongs(old replica)
        or (@replica == old @replica and held.revision >= old replica.revision))
  }

  // A late message never replaces a replica with an older one.
  claim if old @replica is some(before) {
    @replica is some(after) and (after.term(), after.revision) >= (before.term(), before.revision)
  }

  if not @promise(replica.term()) { return false }
  if @replica is some(held) {
    if held.term() == replica.term() and held.revision >= replica.revision { return true }

    // The sender may not know of a click that reached this server.
    replica.expires = max(replica.expires, held.expires)
  }

  @replica = replica
  true
}

// Keeps an unexpired replica for a click that has reached it, whatever has been promised since.
// Going by when the click was made, every replica that it reaches gets the same expiry, and its
// repeats change nothing.
pub fn Slot.count_click(edit self, made: Time, now: Time) {
  // It revives nothing, and keeps nothing until its slot may be forgotten.
  claim self == old self
    or (old @replica is some(before)
      and now < before.expires
      and @replica is some(after)
      and after.expires == made + 30m
      and after.expires <= after.note.began + 30m + 30m)

  edit held = @replica else return
  if now < held.expires and made < held.note.began + term_limit {
    held.expires = max(held.expires, made + idle_limit)
  }
}

// Writes down how a takeover ended. Returns false if it comes too late.
pub fn Slot.record(edit self, outcome: Outcome) -> Bool {
  claim result == (outcome.term() >= old @promised)
  claim if result { @outcome == outcome } else { self == old self }

  // Only a later term's outcome drops a replica.
  claim if old @replica is some(held) and held.term() >= outcome.term() { @replica == held }

  if not @promise(outcome.term()) { return false }
  if @replica is some(held) and held.term() < outcome.term() { @replica = none }
  @outcome = outcome
  true
}

pub fn Slot.drop_if_expired(edit self, now: Time) {
  claim @replica == if old @replica is some(held) and now < held.expires { held } else { none }

  if @live_replica(now) is none { @replica = none }
}

pub fn Slot.lose_memory(edit self) { @replica = none }

// By now every replica of the promised term or an earlier one has expired, on every server, so
// there's nothing left for this slot to guard against.
pub fn Slot.can_forget(self, now: Time) -> Bool { now >= @promised.began + term_limit + idle_limit }
