// Runs a server's jobs. A job is a takeover or the serving of one click, and asks other servers
// until they have answered or its time is up.
part of server

// A session has one job at a time, and the requests that arrive meanwhile wait for it.
type Job { term: Term, stage: Stage, deadline: Time, waiting: List<Request> }

// A takeover goes through the first three stages in order.
type Stage =
  | canvassing(Votes)                  // finding the basket, and shutting the old pair out
  | placing(Replica)                   // giving the new buddy its replica
  | recording(Outcome, Set<ServerId>)  // having a majority write the outcome down
  | storing(Replica)                   // giving the buddy the first waiting request's result

fn Server.start_job(
  edit self,
  visit: Visit,
  term: Term,
  take stage: Stage,
  take waiting: List<Request>,
  now: Time,
) {
  proved require is_sound(
    Job { term, stage, deadline: now + patience, waiting },
    visit,
    @slots.get(visit),
    @won.get(visit),
    @life.server,
  )

  @jobs[visit] = Job { term, stage, deadline: now + patience, waiting }
  @ask(visit)
}

fn Server.enter(edit self, visit: Visit, take stage: Stage) {
  proved require @jobs.get(visit) is some(job)
    and is_sound(Job { ..job, stage }, visit, @slots.get(visit), @won.get(visit), @life.server)

  @jobs[visit].stage = stage
  @ask(visit)
}

// Sends the job's question to each server that has yet to answer it.
fn Server.ask(edit self, visit: Visit) {
  job = @jobs[visit]
  (recipients, question): (List<ServerId>, SessionMessage) = match job.stage {
    :canvassing(votes) => (@peers.ids().filter(id => not votes.has(id)), :canvass(job.term))
    :placing(replica) | :storing(replica) => ([replica.note.buddy.server], :store(replica))
    :recording(outcome, witnesses) =>
      (@peers.ids().filter(id => not witnesses.has(id)), :record(outcome))
  }

  for id in recipients { @send_about(visit, id, question) }
}

fn Server.is_working_on(self, visit: Visit, term: Term, now: Time) -> Bool {
  @jobs.get(visit) is some(job)
    and job.term == term
    and now < job.deadline
    and @slots[visit].promised == term
}

fn Server.hold_own(edit self, visit: Visit, replica: Replica) {
  proved require not @is_storing(visit)

  if not @slots[visit].hold(replica) { panic("a server acts only in the term that it promised") }
}

// The buddy's acknowledgment moves a takeover on to its last stage, or confirms a click.
fn Server.on_stored(edit self, from: ServerId, visit: Visit, term: Term, revision: Int, now: Time) {
  claim every effect in @outbox {
    if is_assurance(effect) and not (old @outbox).has(effect) {
      effect is :reply(reply)
        and reply.visit == visit
        and may_confirm(old self, reply, from, term, revision, now)
    }
  }

  // Recording a pair drops the older copies, so its buddy mustn't be known to be empty.
  claim before Server.start_recording(server, _, outcome) {
    outcome is :paired(note) and not server.peers.knows_is_over(note.buddy)
  }

  if not @is_working_on(visit, term, now) { return }
  stage = @jobs[visit].stage
  :placing(replica) | :storing(replica) = stage else return
  if from != replica.note.buddy.server or revision != replica.revision { return }
  if @peers.has_ended(replica.note.buddy) { return }
  @unacknowledged.swap_remove(visit)
  if stage is :placing(_) { return @start_recording(visit, :paired(replica.note)) }

  Replica { note, basket, expires, .. } = replica
  waiting = @remove_job(visit)
  @answer(waiting[0], :confirmed(Confirmation { note, basket, expires }))
  for request in waiting[1..] { @on_request(request, now) }
}

// Asks again, or gives up.
fn Server.chase(edit self, visit: Visit, now: Time) {
  claim every other: Visit { @copy_of(other) == (old self).copy_of(other) }
  claim not @is_late_store(visit, now)
  claim every other: Visit {
    if @is_late_store(other, now) { (old self).is_late_store(other, now) }
  }

  if now < @jobs[visit].deadline { @ask(visit) } else { @give_up(visit, now) }
}

// A primary whose buddy won't be answering looks for another.
fn Server.give_up(edit self, visit: Visit, now: Time) {
  was_storing = @jobs[visit].stage is :storing(_)
  if was_storing { @unacknowledged.add(visit) }
  waiting = @remove_job(visit)
  if was_storing and @can_take_over(visit, now) {
    @take_over(visit, :click, waiting, now)
  } else {
    for request in waiting { @answer(request, :elsewhere) }
  }
}

fn Server.yield_if_overruled(edit self, visit: Visit, now: Time) {
  if @jobs.get(visit) is some(job) and job.term < @slots[visit].promised { @end_job(visit, now) }
}

// The waiting requests are handled as if they had just arrived.
fn Server.end_job(edit self, visit: Visit, now: Time) {
  claim keeps_backups(old self, self)

  for request in @remove_job(visit) { @on_request(request, now) }
}

// Returns the requests that were waiting.
fn Server.remove_job(edit self, visit: Visit) -> List<Request> {
  (@jobs.swap_remove(visit) else panic("the session has a job")).waiting
}
