// What a server does unasked: heartbeats, choosing new buddies, and clearing out old sessions.
part of server

fn Server.keep_up(edit self, now: Time) {
  proved require every visit: Visit { not @is_late_store(visit, now) }
  claim forgets_only_expired(old @slots, @slots, now)

  heartbeat = Heartbeat { boot: @life.boot, is_leaving: @is_leaving(now), sent: now }
  for id in @peers.ids() { @outbox.push(:send(id, :heartbeat(heartbeat))) }
  @clear_out(now)
  @repair(now)
}

fn Server.clear_out(edit self, now: Time) {
  proved require every visit: Visit { not @is_late_store(visit, now) }
  claim forgets_only_expired(old @slots, @slots, now)

  var forgotten = List<Visit>()
  for visit, edit slot in @slots {
    invariant every id, job in @jobs {
      is_sound(job, id, @slots.get(id), @won.get(id), @life.server)
    }

    invariant every id in forgotten { not @is_storing(id) }
    invariant every id in forgotten {
      (old @slots).get(id) is some(earlier) and earlier.can_forget(now)
    }

    invariant forgets_only_expired(old @slots, @slots, now)

    slot.drop_if_expired(now)
    if slot.can_forget(now) { forgotten.push(visit) }
  }

  for visit in forgotten {
    invariant every id, job in @jobs {
      is_sound(job, id, @slots.get(id), @won.get(id), @life.server)
    }

    invariant forgets_only_expired(old @slots, @slots, now)

    @slots.swap_remove(visit)
    @won.swap_remove(visit)
    @unacknowledged.swap_remove(visit)
    @reasons.swap_remove(visit)
  }
}

fn Server.repair(edit self, now: Time) {
  var exposed = List<Visit>()
  for visit, slot in @slots {
    if slot.live_replica(now) is some(replica)
        and @needs_new_pair(visit, replica.note, slot.promised, now) {
      exposed.push(visit)
    }
  }

  for visit in exposed {
    if not @jobs.has(visit) and @can_take_over(visit, now) { @take_over(visit, :repair, [], now) }
  }
}

// A backup whose primary is merely silent waits for a request, since the primary may still be
// serving browsers. It acts by itself only when it knows that the primary's replica is gone, or
// when it's time for a rescue.
fn Server.needs_new_pair(self, visit: Visit, note: Note, promised: Term, now: Time) -> Bool {
  if note.primary != @life {
    return @peers.has_ended(note.primary) or @is_abandoned(note, now)
  }

  was_interrupted = @won.get(visit) != promised or @unacknowledged.has(visit)
  was_interrupted or @peers.has_ended(note.buddy) or @peers.is_silent(note.buddy.server, now)
}
