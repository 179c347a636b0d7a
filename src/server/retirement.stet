// What a server does when it's told that another has left the shop for good.
part of server

// Call this even if the server is down. It then has no jobs or replicas, and only takes note.
pub fn Server.on_retirement(edit self, id: ServerId, now: Time) {
  claim every other: ServerId {
    @peers.retired.has(other) == (other == id or (old @peers.retired).has(other))
  }

  @peers.retire(id)
  for visit in @jobs.keys() { @carry_on_without(id, visit, now) }
  @repair(now)

  // A sweep that began now could overrule the other servers' rescues just as they were finishing.
  @next_round = now + round_limit
}

fn Server.carry_on_without(edit self, id: ServerId, visit: Visit, now: Time) {
  job = @jobs[visit]

  // A sweep's takeover may be stuck, and the new pair would have to wait for it to time out.
  if job.is_for_sweep and @has_retired_holder(visit) and @can_take_over(visit, now) {
    return @take_over(visit, @remove_job(visit), now)
  }

  match job.stage {
    // Its vote may be the only one that a verdict was waiting for.
    :canvassing(_) => if @is_working_on(visit, job.term, now) { @count_votes(visit, now) }
    :placing(replica) | :storing(replica) => if replica.note.buddy.server == id {
      @give_up(visit, now)
    }
    :recording(:paired(note), _) => if note.buddy.server == id { @give_up(visit, now) }
    :recording(:closed(_), _) => {}
  }
}

// Whether a retired server is in the pair that this one holds a replica of, or last recorded. The
// session then can't wait for a new pair, even if that means using a server that's leaving.
fn Server.has_retired_holder(self, visit: Visit) -> Bool {
  slot = @slots.get(visit) else return false
  (slot.replica is some(held) and @peers.is_either_retired(held.note))
    or (slot.outcome is some(:paired(note)) and @peers.is_either_retired(note))
}
