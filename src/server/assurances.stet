// What has to be true whenever a server says something that others rely on. All of this is for the
// claims in server.stet, and none of it runs. Its time limits are NOTES.md's, and not the code's.
part of server

spec fn is_assurance(effect: Effect) -> Bool {
  match effect {
    :reply(reply) => reply.answer is :confirmed(_) | :gone
    :send(_, :about(_, body)) => body is :vote(_, _) | :stored(_, _) | :recorded(_)
    :send(_, :inventory(_, _)) | :depart | :rack_swept(_) => true
    :send(_, :heartbeat(_) | :sweep(_)) | :settled(_, _, _) => false
  }
}

spec fn adds_no_assurance(before: [Effect], after: [Effect]) -> Bool {
  every effect in after { not is_assurance(effect) or before.has(effect) }
}

// Whether a server may give this assurance on getting this message, which leaves it as `after`.
spec fn is_justified(
  effect: Effect,
  server: Server,
  after: Server,
  from: ServerId,
  message: Message,
  now: Time,
) -> Bool {
  match effect {
    :reply(reply) => match message {
      :about(visit, :stored(term, revision)) =>
        visit == reply.visit and may_confirm(server, reply, from, term, revision, now)
      :about(visit, :recorded(term)) => visit == reply.visit
        and reply.answer is :gone
        and is_recorded_by_majority(server, visit, :closed(term), from)
      else => false
    }
    :send(to, :about(visit, :vote(term, vote))) => to == from
      and message == :about(visit, :canvass(term))
      and is_honest(vote, server, visit)
      and after.slots.get(visit) is some(slot)
      and slot.promised >= term
    :send(_, :about(visit, :recorded(term))) => message is :about(about, :record(outcome))
      and about == visit
      and outcome.term() == term
      and has_recorded(server, after, visit, outcome)
    :send(to, :about(visit, :stored(term, revision))) => to == from
      and message is :about(about, :store(replica))
      and about == visit
      and replica.term() == term
      and replica.revision == revision
      and has_stored(server, after, visit, replica)
    :depart | :rack_swept(_) =>
      message is :inventory(began, latest) and is_cleared(effect, server, began, latest, now)
    :send(to, :inventory(began, inventory)) =>
      to == from and message == :sweep(began) and is_inventory_of(inventory, server, now)
    else => false
  }
}

// A vote tells all that the server has on the session.
spec fn is_honest(vote: Vote, server: Server, visit: Visit) -> Bool {
  vote.from == server.life
    and vote.replica == server.copy_of(visit)
    and vote.outcome == server.outcome_of(visit)
}

// The server had promised no later term, and now has the outcome on disk.
spec fn has_recorded(before: Server, after: Server, visit: Visit, outcome: Outcome) -> Bool {
  (if before.slots.get(visit) is some(slot) { slot.promised <= outcome.term() })
    and after.outcome_of(visit) == outcome
}

// With `latest`, more than half of all the servers are witnesses of the outcome.
spec fn is_recorded_by_majority(
  server: Server,
  visit: Visit,
  outcome: Outcome,
  latest: ServerId,
) -> Bool {
  server.jobs.get(visit) is some(job)
    and job.stage is :recording(asked, witnesses)
    and asked == outcome
    and 2 * (witnesses.size + if witnesses.has(latest) { 0 } else { 1 }) > server.cluster.size()
}

// A pair serves only once a majority has recorded it.
spec fn wins_only_by_majority(
  before: Server,
  after: Server,
  from: ServerId,
  message: Message,
) -> Bool {
  every visit, term in after.won {
    before.won.get(visit) == term
      or (message == :about(visit, :recorded(term))
        and before.jobs.get(visit) is some(job)
        and job.stage is :recording(:paired(note), _)
        and note.term() == term
        and is_recorded_by_majority(before, visit, :paired(note), from))
  }
}

spec fn Server.outcome_of(self, visit: Visit) -> Outcome? {
  if @slots.get(visit) is some(slot) { slot.outcome } else { none }
}

spec fn Server.copy_of(self, visit: Visit) -> Replica? {
  if @slots.get(visit) is some(slot) { slot.replica } else { none }
}

// The server is the note's buddy, and has promised no later term. It now holds the replica, unless
// it had that revision or a later one from the same term.
spec fn has_stored(before: Server, after: Server, visit: Visit, replica: Replica) -> Bool {
  replica.note.buddy == before.life
    and (if before.slots.get(visit) is some(slot) { slot.promised <= replica.term() })
    and after.copy_of(visit) is some(held)
    and (held.prolongs(replica)
      or (before.copy_of(visit) is some(had)
        and held.prolongs(had)
        and held.term() == replica.term()
        and held.revision >= replica.revision))
}

// Handling requests changes no outcome, and at most prolongs a copy that's held for another
// primary.
spec fn keeps_backups(before: Server, after: Server) -> Bool {
  every visit: Visit {
    after.outcome_of(visit) == before.outcome_of(visit)
      and if before.copy_of(visit) is some(held) and held.term().leader != before.life.server {
        after.copy_of(visit) is some(kept) and kept.prolongs(held)
      }
  }
}

// The buddy on the note has acknowledged the very revision that the primary holds and shows, and
// that has the click's change. The primary hasn't heard that the buddy has rebooted or retired.
spec fn may_confirm(
  server: Server,
  reply: Reply,
  from: ServerId,
  term: Term,
  revision: Int,
  now: Time,
) -> Bool {
  reply.answer is :confirmed(told)
    and told.note.primary.server == server.life.server
    and told.note.buddy.server == from
    and not server.peers.knows_is_over(told.note.buddy)
    and told.note.term() == term
    and server.slots.get(reply.visit) is some(slot)
    and slot.promised == term
    and slot.replica is some(held)
    and held.prolongs(Replica {
      note: told.note,
      revision,
      basket: told.basket,
      expires: told.expires,
    })
    and server.won.get(reply.visit) == term
    and server.jobs.get(reply.visit) is some(job)
    and now < job.deadline
    and job.waiting.first() is some(request)
    and request.id == reply.id
    and has_change_of(request, told.basket)
}

spec fn has_change_of(request: Request, basket: Basket) -> Bool {
  if request.change is some(change) {
    any applied in basket.changes { applied.id == change.id }
  }
}

// A store that's under way is of the server's own replica, in a term that it has won, unless that
// term has been overruled. Its deadline comes before the replica or its slot can be cleared out.
spec fn is_sound(job: Job, visit: Visit, slot: Slot?, won: Term?, own_id: ServerId) -> Bool {
  job.term.leader == own_id
    and (every request in job.waiting { request.visit == visit })
    and match job.stage {
      :canvassing(_) => true
      :recording(outcome, _) => outcome.term() == job.term
      :placing(replica) => replica.term() == job.term
      :storing(replica) => replica.term() == job.term
        and won == job.term
        and job.deadline <= replica.expires
        and job.deadline <= job.term.began + 30m + 30m
        and job.waiting.first() is some(request)
        and has_change_of(request, replica.basket)
        and slot is some(kept)
        and (kept.promised > job.term
          or (kept.promised == job.term and kept.replica is some(held) and held.prolongs(replica)))
    }
}

spec fn Server.is_storing(self, visit: Visit) -> Bool {
  @jobs.get(visit) is some(job) and job.stage is :storing(_)
}

spec fn Server.is_late_store(self, visit: Visit, now: Time) -> Bool {
  @jobs.get(visit) is some(job) and job.stage is :storing(_) and now >= job.deadline
}

// A departure needs a round that's under a second old, in which no server's inventory has a
// straggler, or is from before a reboot or a retirement that this server has heard of.
spec fn is_cleared(
  effect: Effect,
  server: Server,
  began: Time,
  latest: Inventory,
  now: Time,
) -> Bool {
  own_id = server.life.server
  server.round is some(round) and round.began == began and now < began + 1s and match effect {
    :depart => server.departing is not some(:rack(_)) and any inventories: List<Inventory> {
      is_clean_sweep(inventories, :server(own_id), server, latest, now)
    }
    :rack_swept(inventories) => is_clean_sweep(inventories, :rack(own_id.rack), server, latest, now)
    else => false
  }
}

spec fn is_clean_sweep(
  inventories: [Inventory],
  leaving: Group,
  server: Server,
  latest: Inventory,
  now: Time,
) -> Bool {
  is_whole_sweep(inventories, server, latest, now)
    and sweep.is_ready(leaving, inventories, now)
    and every inventory in inventories {
      inventory.from == server.life or not server.peers.knows_is_over(inventory.from)
    }
}

// They cover every server that isn't retired. This one's is up to date, and the others came during
// its round.
spec fn is_whole_sweep(
  inventories: [Inventory],
  server: Server,
  latest: Inventory,
  now: Time,
) -> Bool {
  (every id: ServerId {
    if server.cluster.has(id) and not server.peers.retired.has(id) {
      any inventory in inventories { inventory.from.server == id }
    }
  })
    and (any own in inventories { is_inventory_of(own, server, now) })
    and every inventory in inventories {
      inventory == latest
        or is_inventory_of(inventory, server, now)
        or (server.round is some(round)
          and round.inventories.get(inventory.from.server) == inventory)
    }
}

// It lists every session that the server knows, with its outcome and any unexpired copy.
spec fn is_inventory_of(inventory: Inventory, server: Server, now: Time) -> Bool {
  inventory.from == server.life
    and inventory.listings.size == server.slots.size
    and every at, entry in server.slots.entry_list() {
      listing = inventory.listings[at]
      listing.visit == entry.key
        and listing.server == server.life.server
        and listing.outcome == entry.value.outcome
        and listing.held
          == if entry.value.replica is some(held) and now < held.expires {
            some(Held { note: held.note, expires: held.expires })
          } else {
            none
          }
    }
}

spec fn is_new_round(round: Round?, now: Time) -> Bool {
  round is some(started) and started.began == now and started.inventories.is_empty()
}

// A round takes in only the inventories that were sent in answer to it.
spec fn gathers_only(before: Round?, after: Round?, message: Message) -> Bool {
  if after is some(round) {
    before is some(earlier)
      and earlier.began == round.began
      and every id, inventory in round.inventories {
        earlier.inventories.get(id) == inventory or message == :inventory(round.began, inventory)
      }
  }
}
