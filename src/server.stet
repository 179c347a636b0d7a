// The rules that each web server follows. A server sees only its own state, the time and what it's
// sent, and acts only by the effects that it leaves in its outbox.
part server/assurances
part server/jobs
part server/keeping
part server/leaving
part server/plight
part server/retirement
part server/serving
part server/taking_over
part server/upkeep

import ./basket { Basket }
import ./cluster { Cluster, Group, ServerId }
import ./messages { Answer, Confirmation, Effect, Message, Reply, Request, SessionMessage }
import ./peers { Heartbeat, Peers, heartbeat_interval }
import ./reason { Cause, Plight, Reason }
import ./session { Life, Note, Outcome, Replica, Term, Time, Visit, idle_limit, term_limit }
import ./slot { Slot }
import ./sweep { Held, Inventory, Listing, Straggler }
import ./takeover { Vote, Votes }

// How often `tick` has to be called.
pub const tick_interval = 200ms

// How long a takeover or a store may take before it's given up.
pub const patience = 2s

// Only `life`, the retirements and the slots' promises and outcomes are on disk.
pub type Server {
  cluster: Cluster,
  rescue_after: Duration?,  // how long a buddy lets its primary go unheard
  pub readonly life: Life,
  pub readonly slots: Map<Visit, Slot> = Map(),
  won: Map<Visit, Term> = Map(),        // the takeovers that this server has finished
  reasons: Map<Visit, Reason> = Map(),  // for those that are under way, or broke off
  jobs: Map<Visit, Job> = Map(),
  unacknowledged: Set<Visit> = Set(),  // the sessions whose latest store ran out of time
  peers: Peers,
  next_upkeep: Time = 0s,
  departing: Group? = none,  // this server or its rack, if that's waiting to restart or retire
  round: Round? = none,
  next_round: Time = 0s,
  outbox: List<Effect> = [],
}
  claim if @departing is some(group) { group.has(@life.server) }
  claim every _, term in @won { term.leader == @life.server }
  claim every visit, job in @jobs {
    is_sound(job, visit, @slots.get(visit), @won.get(visit), @life.server)
  }

  // Only a message can lead to an assurance, and `on_message` says which.
  claim every method except [
    on_message,
    on_session_message,
    on_store,
    on_stored,
    on_recorded,
    on_inventory,
    send_about,
    answer,
  ] { adds_no_assurance(old @outbox, @outbox) }

  // A server starts to serve in a term only as `on_message` says.
  claim every method except [on_message, on_session_message, on_recorded] {
    every visit, term in @won { (old @won).get(visit) == term }
  }

  // Only a tick clears anything out, and `tick` says what.
  claim every method except [tick, keep_up, clear_out] { forgets_nothing(old @slots, @slots) }

  // A server knows of just the retirements that it has been told of.
  claim every method except [on_retirement] { @peers.retired == old @peers.retired }

  // Only a tick starts a round of the sweep, and only a message adds to it.
  claim every method except [tick, run_round, on_message, on_inventory] {
    identical(@round, old @round)
  }

pub fn Server.new(cluster: Cluster, id: ServerId, rescue_after: Duration? = none) -> Server {
  Server {
    cluster,
    rescue_after,
    life: Life { server: id, boot: 1 },
    peers: Peers.new(cluster, id, Set(), 0s),
  }
}

// Returns the server as it will be when it next starts, with nothing but what was on its disk.
pub fn Server.rebooted(self, now: Time) -> Server {
  // It keeps its word, and can't be taken for the server that held the replicas.
  claim every visit, before in @slots {
    result.slots.get(visit) is some(after)
      and after.promised == before.promised
      and after.outcome == before.outcome
  }

  claim result.life.server == @life.server and result.life.boot > @life.boot
  claim result.peers.retired == @peers.retired

  // The simulated crash is a real one.
  claim every _, slot in result.slots { slot.replica is none }
  claim result.won.is_empty() and result.jobs.is_empty() and result.round is none
  claim result.outbox.is_empty()

  var slots = @slots
  for _, edit slot in slots { slot.lose_memory() }
  life = Life { ..@life, boot: @life.boot + 1 }
  Server {
    cluster: @cluster,
    rescue_after: @rescue_after,
    life,
    slots,
    peers: Peers.new(@cluster, life.server, @peers.retired, now),
  }
}

pub fn Server.take_effects(edit self) -> List<Effect> {
  // The other claims are about the outbox, and this is how it reaches the world.
  claim identical(result, old @outbox) and @outbox.is_empty()

  replace(edit @outbox, [])
}

pub fn Server.on_message(edit self, from: ServerId, message: Message, now: Time) {
  claim every effect in @outbox {
    if is_assurance(effect) and not (old @outbox).has(effect) {
      is_justified(effect, old self, self, from, message, now)
    }
  }

  claim gathers_only(old @round, @round, message)
  claim wins_only_by_majority(old self, self, from, message)

  if @peers.retired.has(from) { return }
  match message {
    :about(visit, body) => {
      @on_session_message(from, visit, body, now)
      @yield_if_overruled(visit, now)
    }
    :heartbeat(heartbeat) => @peers.hear(from, heartbeat, now)
    :sweep(round_began) => @outbox.push(:send(from, :inventory(round_began, @inventory(now))))
    :inventory(round_began, inventory) => @on_inventory(round_began, inventory, now)
  }
}

fn Server.on_session_message(
  edit self,
  from: ServerId,
  visit: Visit,
  message: SessionMessage,
  now: Time,
) {
  claim every effect in @outbox {
    if is_assurance(effect) and not (old @outbox).has(effect) {
      is_justified(effect, old self, self, from, :about(visit, message), now)
    }
  }

  claim wins_only_by_majority(old self, self, from, :about(visit, message))

  match message {
    :canvass(term) => if slot_in(edit @slots, visit, term).promise(term) {
      @send_about(visit, from, :vote(term, @vote(visit, now)))
    }
    :store(replica) => @on_store(from, visit, replica)
    :record(outcome) => if slot_in(edit @slots, visit, outcome.term()).record(outcome) {
      @send_about(visit, outcome.term().leader, :recorded(outcome.term()))
    }
    :vote(term, vote) => @on_vote(visit, term, vote, now)
    :stored(term, revision) => @on_stored(from, visit, term, revision, now)
    :recorded(term) => @on_recorded(from, visit, term, now)
    :rehome(round_began) => @on_rehome(visit, round_began, now)
  }
}

fn Server.on_store(edit self, from: ServerId, visit: Visit, replica: Replica) {
  claim every effect in @outbox {
    if is_assurance(effect) and not (old @outbox).has(effect) {
      effect == :send(from, :about(visit, :stored(replica.term(), replica.revision)))
        and has_stored(old self, self, visit, replica)
    }
  }

  // After a reboot, a delayed store could pass for the latest one of its term.
  if replica.note.buddy != @life { return }
  term = replica.term()
  if slot_in(edit @slots, visit, term).hold(replica) {
    @send_about(visit, from, :stored(term, replica.revision))
  } else if @slots[visit].outcome is some(outcome) and outcome.term() > term {
    @send_about(visit, from, :record(outcome))  // The sender missed a takeover.
  }
}

pub fn Server.tick(edit self, now: Time) {
  claim identical(@round, old @round) or is_new_round(@round, now)
  claim forgets_only_expired(old @slots, @slots, now)

  // Overdue jobs end first, so that nothing is cleared out from under a store.
  busy = @jobs.keys()
  for done, visit in busy {
    invariant forgets_nothing(old @slots, @slots)
    invariant every other: Visit { @copy_of(other) == (old self).copy_of(other) }
    invariant every other: Visit {
      if @is_late_store(other, now) { busy[done..].has(other) }
    }

    @chase(visit, now)
  }

  if @is_sweeper() { @run_round(now) }
  prove forgets_nothing(old @slots, @slots)
  prove every other: Visit { @copy_of(other) == (old self).copy_of(other) }
  if now >= @next_upkeep {
    @next_upkeep = now + heartbeat_interval
    @keep_up(now)
  }
}

// Returns the session's slot, which is made with a promise to `term` if there's none.
fn slot_in(edit slots: Map<Visit, Slot>, visit: Visit, term: Term) -> edit Slot {
  slots.get_or_insert(visit, Slot.new(term))
}

fn Server.vote(self, visit: Visit, now: Time) -> Vote {
  slot = @slots[visit]
  Vote { from: @life, is_leaving: @is_leaving(now), outcome: slot.outcome, replica: slot.replica }
}

fn Server.send_about(edit self, visit: Visit, to: ServerId, take message: SessionMessage) {
  // A buddy is sent the very replica that its acknowledgment will confirm.
  proved require if message is :store(replica) {
    to == replica.note.buddy.server
      and @jobs.get(visit) is some(job)
      and (job.stage is :placing(sent) | :storing(sent) and sent == replica)
  }

  @outbox.push(:send(to, :about(visit, message)))
}

fn Server.answer(edit self, request: Request, take answer: Answer) {
  @outbox.push(:reply(Reply { visit: request.visit, id: request.id, answer }))
}
