// A buddy's rescue of an idle session. It's an ordinary takeover, so it's safe even if the primary
// is only cut off. All that's special is when it starts, and that it's reported as a rescue.
part of server

// Takes the note of a replica that this server holds as the buddy. A pair's primary was up when the
// pair began, which matters to a buddy that has been down and heard nobody for a while.
fn Server.is_abandoned(self, note: Note, now: Time) -> Bool {
  if @peers.retired.has(note.primary.server) { return true }
  limit = @rescue_after else return false
  now - max(@peers.last_heard(note.primary.server), note.began) >= limit
}

// Returns the term of the pair that a takeover would now rescue the session from, if any.
fn Server.term_to_rescue(self, visit: Visit, now: Time) -> Term? {
  note = (try (try @slots.get(visit)).replica).note

  // A rescue that broke off after choosing a buddy has left this server with a replica of its own.
  if note.primary == @life { return try @rescues.get(visit) }
  if @is_abandoned(note, now) { note.term() } else { none }
}
