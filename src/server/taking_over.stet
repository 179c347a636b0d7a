// How a server takes a session over, and becomes its primary. reason.stet has the kinds of
// takeover, and takeover.stet decides which basket to go on from, and with whom.
part of server

fn Server.can_take_over(self, visit: Visit, now: Time) -> Bool {
  plight = @plight(visit, now)
  if @is_leaving(now) and not plight.leaver_may_lead { return false }
  if not @peers.can_form_pair(plight, now) { return false }
  slot = @slots.get(visit) else return true

  // Two takeovers at once would only overrule each other.
  is_recorded = slot.outcome is some(outcome) and outcome.term() == slot.promised
  is_rival_busy = slot.promised.leader != @life.server
    and not is_recorded
    and not @peers.retired.has(slot.promised.leader)
    and now < slot.promised.began + patience
  not is_rival_busy and now > slot.promised.began
}

fn Server.take_over(edit self, visit: Visit, cause: Cause, take waiting: List<Request>, now: Time) {
  proved require every request in waiting { request.visit == visit }

  // No term is used twice, or an answer to one takeover could pass for an answer to the next.
  proved require if @slots.get(visit) is some(slot) { slot.promised.began < now }

  claim keeps_backups(old self, self)

  rescued: Term? = if cause.can_be_rescue { @term_to_rescue(visit, now) } else { none }
  @reasons[visit] = Reason { cause, rescued }
  term = Term { began: now, leader: @life.server }
  if not slot_in(edit @slots, visit, term).promise(term) {
    panic("a new term is later than every promise")
  }

  votes = Map.of_pairs([(@life.server, @vote(visit, now))])
  @start_job(visit, term, :canvassing(votes), waiting, now)
}

fn Server.on_vote(edit self, visit: Visit, term: Term, vote: Vote, now: Time) {
  if not @is_working_on(visit, term, now) { return }
  :canvassing(votes) = edit @jobs[visit].stage else return
  votes[vote.from.server] = vote
  @count_votes(visit, now)
}

fn Server.count_votes(edit self, visit: Visit, now: Time) {
  proved require @jobs.get(visit) is some(job) and job.stage is :canvassing(_)

  // It goes on from the basket that the verdict names, and gives a session up only if that says to.
  claim before Server.hold_own(_, _, placed) {
    last takeover.decide returned verdict and match verdict {
      :resume(chosen) => placed.basket == chosen.basket and placed.expires == chosen.expires
      :open => placed.basket.changes.is_empty()
      :undecided | :gone => false
    }
  }

  claim before Server.start_recording { last takeover.decide returned :gone }

  // It never chooses a retired server as the buddy.
  claim before Server.hold_own(server, _, placed) {
    not server.peers.retired.has(placed.note.buddy.server)
  }

  term = @jobs[visit].term
  :canvassing(votes) = @jobs[visit].stage else panic("the job is canvassing")
  (basket, expires) = match takeover.decide(@cluster, @peers.retired, visit, votes, now) {
    :undecided => return
    :resume(replica) => (replica.basket, replica.expires)
    :open => (Basket.new(), now + idle_limit)
    :gone => {
      // A replica that has expired since it was reported may have been prolonged by a click. The
      // next takeover will see.
      if takeover.decide(@cluster, @peers.retired, visit, votes, term.began) is not :gone { return }

      return @start_recording(visit, :closed(term))
    }
  }

  plight = @plight(visit, now)
  note = takeover.choose_buddy(@life, term.began, visit, votes, @peers.retired, plight) else return
  replica = Replica { note, revision: 0, basket, expires }
  @hold_own(visit, replica)
  @enter(visit, :placing(replica))
}

fn Server.start_recording(edit self, visit: Visit, outcome: Outcome) {
  proved require @jobs.get(visit) is some(job) and job.term == outcome.term()

  if not @slots[visit].record(outcome) { panic("a job ends when its term is overruled") }
  @enter(visit, :recording(outcome, Set.of([@life.server])))
}

fn Server.on_recorded(edit self, from: ServerId, visit: Visit, term: Term, now: Time) {
  claim every effect in @outbox {
    if is_assurance(effect) and not (old @outbox).has(effect) {
      effect is :reply(_)
        and is_justified(effect, old self, self, from, :about(visit, :recorded(term)), now)
    }
  }

  claim wins_only_by_majority(old self, self, from, :about(visit, :recorded(term)))

  if not @is_working_on(visit, term, now) { return }
  :recording(outcome, witnesses) = edit @jobs[visit].stage else return
  witnesses.add(from)
  if not @cluster.is_majority(witnesses.size) { return }
  is_closed = outcome is :closed(_)
  reason = @reasons.swap_remove(visit) else panic("a takeover has a reason")
  @outbox.push(:settled(visit, outcome, reason.rescued))
  if is_closed {
    for request in @remove_job(visit) { @answer(request, :gone) }
  } else {
    @won[visit] = term
    @end_job(visit, now)
  }
}
