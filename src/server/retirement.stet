// What a server does when it's told that another has left the shop for good.
part of server

// Call this even if the server is down. It then has no jobs or replicas, and only takes note.
pub fn Server.on_retirement(edit self, id: ServerId, now: Time) {
  claim every other: ServerId {
    @peers.retired.has(other) == (other == id or (old @peers.retired).has(other))
  }

  @peers.retire(id)
  for visit in @jobs.keys() { @carry_on_without(id, visit, now) }
  @repair(now)

  // A sweep that began now could overrule the other servers' rescues just as they were finishing.
  @next_round = now + round_limit
}

fn Server.carry_on_without(edit self, id: ServerId, visit: Visit, now: Time) {
  if @reasons.get(visit) is some(reason)
      and reason.cause.starts_over_on_retirement
      and @plight(visit, now) == :holder_retired
      and @can_take_over(visit, now) {
    waiting = @remove_job(visit)
    return @take_over(visit, if waiting.is_empty() { :repair } else { :click }, waiting, now)
  }

  job = @jobs[visit]
  match job.stage {
    // Its vote may be the only one that a verdict was waiting for.
    :canvassing(_) => if @is_working_on(visit, job.term, now) { @count_votes(visit, now) }
    :placing(replica) | :storing(replica) => if replica.note.buddy.server == id {
      @give_up(visit, now)
    }
    :recording(:paired(note), _) => if note.buddy.server == id { @give_up(visit, now) }
    :recording(:closed(_), _) => {}
  }
}
