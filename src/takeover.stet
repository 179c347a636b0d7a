// How a server that's taking a session over decides which basket to go on from, and with whom.
//
// It asks every server for a promise, and each answers with a vote. A pair confirms nothing until a
// majority has recorded it, so any majority of votes names the last pair that could have confirmed
// a change, or a later one. A replica from that term on has every confirmed change, and the promise
// that came with it stops its pair from confirming any more.
import ./cluster { Cluster, ServerId }
import ./reason { Plight }
import ./session { Life, Note, Outcome, Replica, Time, Visit, idle_limit }

pub data Vote { from: Life, is_leaving: Bool, outcome: Outcome?, replica: Replica? }
pub type Votes = Map<ServerId, Vote>

pub type Verdict =
  | undecided        // wait for more votes
  | resume(Replica)  // go on from this replica, which has the latest of the voters' expiries
  | open             // the session is new
  | gone             // it has expired or been lost

spec fn is_current(replica: Replica, votes: Votes, now: Time) -> Bool {
  now < replica.expires and every _, vote in votes {
    if vote.outcome is some(outcome) { outcome.term() <= replica.term() }
  }
}

fn latest_outcome(votes: Votes) -> Outcome? {
  claim if result is some(latest) {
    any _, vote in votes { vote.outcome == latest }
  }

  claim every _, vote in votes {
    if vote.outcome is some(outcome) { result is some(latest) and outcome.term() <= latest.term() }
  }

  var latest: Outcome? = none
  for _, vote in votes {
    outcome = vote.outcome else continue
    if latest is some(known) and known.term() >= outcome.term() { continue }
    latest = outcome
  }

  latest
}

fn newest_live_replica(votes: Votes, now: Time) -> Replica? {
  claim if result is some(newest) {
    now < newest.expires and any _, vote in votes { vote.replica == newest }
  }

  claim every _, vote in votes {
    if vote.replica is some(replica) and now < replica.expires {
      result is some(newest) and replica.term() <= newest.term()
    }
  }

  var newest: Replica? = none
  for _, vote in votes {
    replica = vote.replica else continue
    if now >= replica.expires { continue }
    if newest is some(known)
        and (known.term(), known.revision) >= (replica.term(), replica.revision) {
      continue
    }

    newest = replica
  }

  newest
}

// A click that wasn't answered may have reached an older replica, and not this one.
fn with_latest_expiry(take replica: Replica, votes: Votes) -> Replica {
  for _, vote in votes {
    if vote.replica is some(other) { replica.expires = max(replica.expires, other.expires) }
  }

  replica
}

// The servers that have voted, or never will because they're retired.
fn count_accounted_for(votes: Votes, retired: Set<ServerId>) -> Int {
  claim result == votes.size + retired.keys().count(id => not votes.has(id))

  votes.size + retired.count(id => not votes.has(id))
}

// A majority is of all the servers that the shop began with, since one that's now retired may have
// been part of the majority that recorded the last pair.
pub fn decide(
  cluster: Cluster,
  retired: Set<ServerId>,
  visit: Visit,
  votes: Votes,
  now: Time,
) -> Verdict {
  claim if result is not :undecided { 2 * votes.size > cluster.size() }

  // It never waits for a retired server.
  claim if count_accounted_for(votes, retired) == cluster.size()
      and 2 * votes.size > cluster.size() {
    result is not :undecided
  }

  // It never goes on from an expired replica, or from one that any voter knows to be superseded.
  claim if result is :resume(chosen) {
    any _, vote in votes {
      vote.replica is some(held) and is_current(held, votes, now) and chosen.prolongs(held)
    }
  }

  // The session expires just when the last of the voters' replicas would have.
  claim if result is :resume(chosen) {
    (every _, vote in votes {
      if vote.replica is some(held) { held.expires <= chosen.expires }
    })
      and any _, vote in votes {
        vote.replica is some(held) and held.expires == chosen.expires
      }
  }

  // It never throws away a good replica, or starts again from an empty basket.
  claim every _, vote in votes {
    if vote.replica is some(replica) and is_current(replica, votes, now) {
      result is :resume(_) or not cluster.is_majority(votes.size)
    }
  }

  claim if result is :open {
    every _, vote in votes { vote.outcome is none }
  }

  // An old visit may have been closed and forgotten, so it's never opened.
  claim if result is :open { now < visit.began + 30m }

  // A session that has a pair is given up only once every server is retired, or has said that it
  // has no good copy.
  claim if result is :gone and count_accounted_for(votes, retired) != cluster.size() {
    every _, vote in votes {
      if vote.outcome is some(:paired(note)) {
        any _, other in votes { other.outcome is some(:closed(term)) and term >= note.term() }
      }
    }
  }

  if not cluster.is_majority(votes.size) { return :undecided }
  latest = latest_outcome(votes)
  if newest_live_replica(votes, now) is some(replica) {
    is_superseded = latest is some(outcome) and outcome.term() > replica.term()
    if not is_superseded { return :resume(with_latest_expiry(replica, votes)) }
  }

  match latest {
    // If the visit is old, the servers may have known it once and forgotten it.
    none => if now < visit.began + idle_limit { :open } else { :gone }
    some(:closed(_)) => :gone
    // A server that hasn't answered may still hold the basket.
    some(:paired(_)) => if count_accounted_for(votes, retired) == cluster.size() {
      :gone
    } else {
      :undecided
    }
  }
}

pub fn can_back_up(
  primary: ServerId,
  candidate: ServerId,
  is_leaving: Bool,
  plight: Plight,
) -> Bool {
  candidate.rack != primary.rack and (plight.leaver_may_back_up or not is_leaving)
}

// Chooses among the voters, since they were reachable a moment ago. The visit's number spreads
// sessions over them. Where the plight allows a server that's leaving, it's a last resort, but
// better than waiting for more votes.
pub fn choose_buddy(
  primary: Life,
  began: Time,
  visit: Visit,
  votes: Votes,
  retired: Set<ServerId>,
  plight: Plight,
) -> Note? {
  claim if result is some(note) {
    note.primary == primary
      and note.began == began
      and not retired.has(note.buddy.server)
      and any _, vote in votes {
        vote.from == note.buddy and (plight == :holder_retired or not vote.is_leaving)
      }
  }

  claim every _, vote in votes {
    if vote.from.server.rack != primary.server.rack
        and (plight == :holder_retired or not vote.is_leaving)
        and not retired.has(vote.from.server) {
      result is not none
    }
  }

  var candidates = votes.values().filter(vote => {
    can_back_up(primary.server, vote.from.server, vote.is_leaving, plight)
      and not retired.has(vote.from.server)
  })

  if candidates.any(vote => not vote.is_leaving) { candidates.retain(vote => not vote.is_leaving) }
  if candidates.is_empty() { return none }
  Note.new(began, primary, candidates[visit.number.floor_mod(candidates.size)].from)
}
