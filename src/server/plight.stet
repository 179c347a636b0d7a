// How a server judges a session's plight. reason.stet says what follows from each.
part of server

fn Server.plight(self, visit: Visit, now: Time) -> Plight {
  if @has_retired_holder(visit) { return :holder_retired }
  if @term_to_rescue(visit, now) is none { :ordinary } else { :abandoned }
}

// Whether a retired server is in the pair that this one holds a replica of, or last recorded.
fn Server.has_retired_holder(self, visit: Visit) -> Bool {
  slot = @slots.get(visit) else return false
  (slot.replica is some(held) and @peers.is_either_retired(held.note))
    or (slot.outcome is some(:paired(note)) and @peers.is_either_retired(note))
}

// Takes the note of a replica that this server holds as the buddy. A pair's primary was up when the
// pair began, which matters to a buddy that has been down and heard nobody for a while.
fn Server.is_abandoned(self, note: Note, now: Time) -> Bool {
  if @peers.retired.has(note.primary.server) { return true }
  limit = @rescue_after else return false
  now - max(@peers.last_heard(note.primary.server), note.began) >= limit
}

// Returns the term of the pair that a takeover would now rescue the session from, if any.
fn Server.term_to_rescue(self, visit: Visit, now: Time) -> Term? {
  note = (try (try @slots.get(visit)).replica).note

  // A rescue that broke off after choosing a buddy has left this server with a replica of its own.
  if note.primary == @life { return (try @reasons.get(visit)).rescued }
  if @is_abandoned(note, now) { note.term() } else { none }
}
