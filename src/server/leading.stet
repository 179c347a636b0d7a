// A server's work as a session's primary: taking the session over, and serving its requests.
part of server

// A session has one job at a time, and the requests that arrive meanwhile wait for it.
type Job { term: Term, stage: Stage, deadline: Time, waiting: List<Request> }

// A takeover goes through the first three stages in order.
type Stage =
  | canvassing(Votes)                  // finding the basket, and shutting the old pair out
  | placing(Replica)                   // giving the new buddy its replica
  | recording(Outcome, Set<ServerId>)  // having a majority write the outcome down
  | storing(Replica)                   // giving the buddy the first waiting request's result

// Returns the session's replica if this server may serve from it.
fn Server.led_replica(self, visit: Visit, now: Time) -> Replica? {
  term = try @won.get(visit)
  slot = try @slots.get(visit)
  if slot.promised != term or now >= term.began + term_limit { return none }
  try slot.live_replica(now)
}

// Even a look at the basket goes through the buddy. Otherwise a primary that had been replaced
// without knowing it would show an old basket.
fn Server.serve(edit self, request: Request, take replica: Replica, now: Time) {
  proved require not @jobs.has(request.visit) and @led_replica(request.visit, now) == replica

  claim keeps_backups(old self, self)

  // The next revision adds the click's change, unless it's a repeat, and nothing else.
  claim (old self).copy_of(request.visit) is some(before)
    and @copy_of(request.visit) is some(after)
    and after.note == before.note
    and after.revision == before.revision + 1
    and after.expires == max(before.expires, now + 30m)
    and after.basket.changes
      == if request.change is some(change) and not before.basket.has(change.id) {
        before.basket.changes + [change]
      } else {
        before.basket.changes
      }

  // Serving doesn't keep it until its slot may be forgotten.
  claim @copy_of(request.visit) is some(after)
    and after.expires <= max((old replica).expires, after.note.began + 30m + 30m)

  // The buddy has 2 seconds to acknowledge it.
  claim @jobs.get(request.visit) is some(job) and job.deadline == now + 2s

  if request.change is some(change) { replica.basket.apply(change) }
  replica.revision += 1
  replica.expires = now + idle_limit
  @hold_own(request.visit, replica)
  @start_job(request.visit, replica.term(), :storing(replica), [request], now)
}

fn Server.can_take_over(self, visit: Visit, now: Time) -> Bool {
  plight = @plight(visit, now)
  if @is_leaving(now) and not plight.leaver_may_lead { return false }
  if not @peers.can_form_pair(plight, now) { return false }
  slot = @slots.get(visit) else return true

  // Two takeovers at once would only overrule each other.
  is_recorded = slot.outcome is some(outcome) and outcome.term() == slot.promised
  is_rival_busy = slot.promised.leader != @life.server
    and not is_recorded
    and not @peers.retired.has(slot.promised.leader)
    and now < slot.promised.began + patience
  not is_rival_busy and now > slot.promised.began
}

fn Server.take_over(edit self, visit: Visit, cause: Cause, take waiting: List<Request>, now: Time) {
  proved require every request in waiting { request.visit == visit }

  // No term is used twice, or an answer to one takeover could pass for an answer to the next.
  proved require if @slots.get(visit) is some(slot) { slot.promised.began < now }

  claim keeps_backups(old self, self)

  @reasons[visit] = Reason.new(cause, @term_to_rescue(visit, now))
  term = Term { began: now, leader: @life.server }
  if not slot_in(edit @slots, visit, term).promise(term) {
    panic("a new term is later than every promise")
  }

  votes = Map.of_pairs([(@life.server, @vote(visit, now))])
  @start_job(visit, term, :canvassing(votes), waiting, now)
}

fn Server.on_vote(edit self, visit: Visit, term: Term, vote: Vote, now: Time) {
  if not @is_working_on(visit, term, now) { return }
  :canvassing(votes) = edit @jobs[visit].stage else return
  votes[vote.from.server] = vote
  @count_votes(visit, now)
}

fn Server.count_votes(edit self, visit: Visit, now: Time) {
  proved require @jobs.get(visit) is some(job) and job.stage is :canvassing(_)

  // It goes on from the basket that the verdict names, and gives a session up only if that says to.
  claim before Server.hold_own(_, _, placed) {
    last takeover.decide returned verdict and match verdict {
      :resume(chosen) => placed.basket == chosen.basket and placed.expires == chosen.expires
      :open => placed.basket.changes.is_empty()
      :undecided | :gone => false
    }
  }

  claim before Server.start_recording { last takeover.decide returned :gone }

  // It never chooses a retired server as the buddy.
  claim before Server.hold_own(server, _, placed) {
    not server.peers.retired.has(placed.note.buddy.server)
  }

  term = @jobs[visit].term
  :canvassing(votes) = @jobs[visit].stage else panic("the job is canvassing")
  (basket, expires) = match takeover.decide(@cluster, @peers.retired, visit, votes, now) {
    :undecided => return
    :resume(replica) => (replica.basket, replica.expires)
    :open => (Basket.new(), now + idle_limit)
    :gone => {
      // A replica that has expired since it was reported may have been prolonged by a click. The
      // next takeover will see.
      if takeover.decide(@cluster, @peers.retired, visit, votes, term.began) is not :gone { return }

      return @start_recording(visit, :closed(term))
    }
  }

  plight = @plight(visit, now)
  note = takeover.choose_buddy(@life, term.began, visit, votes, @peers.retired, plight) else return
  replica = Replica { note, revision: 0, basket, expires }
  @hold_own(visit, replica)
  @enter(visit, :placing(replica))
}

fn Server.on_stored(edit self, from: ServerId, visit: Visit, term: Term, revision: Int, now: Time) {
  claim every effect in @outbox {
    if is_assurance(effect) and not (old @outbox).has(effect) {
      effect is :reply(reply)
        and reply.visit == visit
        and may_confirm(old self, reply, from, term, revision, now)
    }
  }

  // Recording a pair drops the older copies, so its buddy mustn't be known to be empty.
  claim before Server.start_recording(server, _, outcome) {
    outcome is :paired(note) and not server.peers.knows_is_over(note.buddy)
  }

  if not @is_working_on(visit, term, now) { return }
  stage = @jobs[visit].stage
  :placing(replica) | :storing(replica) = stage else return
  if from != replica.note.buddy.server or revision != replica.revision { return }
  if @peers.has_ended(replica.note.buddy) { return }
  @unacknowledged.swap_remove(visit)
  if stage is :placing(_) { return @start_recording(visit, :paired(replica.note)) }

  Replica { note, basket, expires, .. } = replica
  waiting = @remove_job(visit)
  @answer(waiting[0], :confirmed(Confirmation { note, basket, expires }))
  for request in waiting[1..] { @on_request(request, now) }
}

fn Server.start_recording(edit self, visit: Visit, outcome: Outcome) {
  proved require @jobs.get(visit) is some(job) and job.term == outcome.term()

  if not @slots[visit].record(outcome) { panic("a job ends when its term is overruled") }
  @enter(visit, :recording(outcome, Set.of([@life.server])))
}

fn Server.on_recorded(edit self, from: ServerId, visit: Visit, term: Term, now: Time) {
  claim every effect in @outbox {
    if is_assurance(effect) and not (old @outbox).has(effect) {
      effect is :reply(_)
        and is_justified(effect, old self, self, from, :about(visit, :recorded(term)), now)
    }
  }

  claim wins_only_by_majority(old self, self, from, :about(visit, :recorded(term)))

  if not @is_working_on(visit, term, now) { return }
  :recording(outcome, witnesses) = edit @jobs[visit].stage else return
  witnesses.add(from)
  if not @cluster.is_majority(witnesses.size) { return }
  is_closed = outcome is :closed(_)
  reason = @reasons.swap_remove(visit) else panic("a takeover has a reason")
  @outbox.push(:settled(visit, outcome, reason.rescued))
  if is_closed {
    for request in @remove_job(visit) { @answer(request, :gone) }
  } else {
    @won[visit] = term
    @end_job(visit, now)
  }
}

fn Server.hold_own(edit self, visit: Visit, replica: Replica) {
  proved require not @is_storing(visit)

  if not @slots[visit].hold(replica) { panic("a server acts only in the term that it promised") }
}

fn Server.is_working_on(self, visit: Visit, term: Term, now: Time) -> Bool {
  @jobs.get(visit) is some(job)
    and job.term == term
    and now < job.deadline
    and @slots[visit].promised == term
}

fn Server.start_job(
  edit self,
  visit: Visit,
  term: Term,
  take stage: Stage,
  take waiting: List<Request>,
  now: Time,
) {
  proved require is_sound(
    Job { term, stage, deadline: now + patience, waiting },
    visit,
    @slots.get(visit),
    @won.get(visit),
    @life.server,
  )

  @jobs[visit] = Job { term, stage, deadline: now + patience, waiting }
  @ask(visit)
}

fn Server.enter(edit self, visit: Visit, take stage: Stage) {
  proved require @jobs.get(visit) is some(job)
    and is_sound(Job { ..job, stage }, visit, @slots.get(visit), @won.get(visit), @life.server)

  @jobs[visit].stage = stage
  @ask(visit)
}

// Sends the job's question to each server that has yet to answer it.
fn Server.ask(edit self, visit: Visit) {
  job = @jobs[visit]
  (recipients, question): (List<ServerId>, SessionMessage) = match job.stage {
    :canvassing(votes) => (@peers.ids().filter(id => not votes.has(id)), :canvass(job.term))
    :placing(replica) | :storing(replica) => ([replica.note.buddy.server], :store(replica))
    :recording(outcome, witnesses) =>
      (@peers.ids().filter(id => not witnesses.has(id)), :record(outcome))
  }

  for id in recipients { @send_about(visit, id, question) }
}

// Asks again, or gives up.
fn Server.chase(edit self, visit: Visit, now: Time) {
  claim every other: Visit { @copy_of(other) == (old self).copy_of(other) }
  claim not @is_late_store(visit, now)
  claim every other: Visit {
    if @is_late_store(other, now) { (old self).is_late_store(other, now) }
  }

  if now < @jobs[visit].deadline { @ask(visit) } else { @give_up(visit, now) }
}

// A primary whose buddy won't be answering looks for another.
fn Server.give_up(edit self, visit: Visit, now: Time) {
  was_storing = @jobs[visit].stage is :storing(_)
  if was_storing { @unacknowledged.add(visit) }
  waiting = @remove_job(visit)
  if was_storing and @can_take_over(visit, now) {
    @take_over(visit, :click, waiting, now)
  } else {
    for request in waiting { @answer(request, :elsewhere) }
  }
}

fn Server.yield_if_overruled(edit self, visit: Visit, now: Time) {
  if @jobs.get(visit) is some(job) and job.term < @slots[visit].promised { @end_job(visit, now) }
}

// The waiting requests are handled as if they had just arrived.
fn Server.end_job(edit self, visit: Visit, now: Time) {
  claim keeps_backups(old self, self)

  for request in @remove_job(visit) { @on_request(request, now) }
}

// Returns the requests that were waiting.
fn Server.remove_job(edit self, visit: Visit) -> List<Request> {
  (@jobs.swap_remove(visit) else panic("the session has a job")).waiting
}
