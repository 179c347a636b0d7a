import ./testing/samples { first_life, id, note_of, replica_of, three_by_two, visit }

const old_pair = note_of(1s, "a1", "b1")
const new_pair = note_of(2s, "b2", "c1")

fn blank_votes(names: Str) -> Votes {
  Map.of(names.words().list(), name => {
    (id(name), Vote { from: first_life(name), is_leaving: false, outcome: none, replica: none })
  })
}

fn verdict(votes: Votes, now: Time = 1m) -> Verdict {
  decide(three_by_two, Set(), visit, votes, now)
}

test "half of the servers can't decide anything" {
  var votes = blank_votes("a1 b1 c1")
  expect verdict(votes) == :undecided
  votes[id("a1")].replica = replica_of(old_pair, 1)
  expect verdict(votes) == :undecided
}

test "a visit that nobody knows is opened only while it's too young to have been forgotten" {
  votes = blank_votes("a1 a2 b1 c1")
  expect verdict(votes, 30m - 1ms) == :open
  expect verdict(votes, 30m) == :gone
}

test "the newest replica wins, by term and then by revision" {
  var votes = blank_votes("a1 b1 b2 c1")
  votes[id("a1")].replica = replica_of(old_pair, 9)
  votes[id("b2")].replica = replica_of(new_pair, 2)
  votes[id("c1")].replica = replica_of(new_pair, 3)
  expect verdict(votes) == :resume(replica_of(new_pair, 3))
}

test "a superseded replica isn't revived, even when it's the last one" {
  var votes = blank_votes("a1 a2 b1 b2 c2")
  votes[id("a1")].replica = replica_of(old_pair, 1)
  votes[id("a2")].outcome = :paired(new_pair)
  expect verdict(votes) == :undecided
  votes[id("c1")] = blank_votes("c1")[id("c1")]
  expect verdict(votes) == :gone
}

test "a closed session needs only a majority to stay closed" {
  var votes = blank_votes("a1 a2 b1 b2")
  votes[id("a1")].replica = replica_of(old_pair, 1)
  votes[id("a2")].outcome = :closed(new_pair.term())
  expect verdict(votes) == :gone
}

test "a buddy is on another rack, and isn't about to restart" {
  plight = each(Plight.ordinary, :abandoned)
  var votes = blank_votes("a1 a2 b1 c1")
  votes[id("b1")].is_leaving = true
  expect choose_buddy(first_life("a1"), 3s, visit, votes, Set(), plight) == note_of(3s, "a1", "c1")
  votes[id("c1")].is_leaving = true
  expect choose_buddy(first_life("a1"), 3s, visit, votes, Set(), plight) is none
}

test "after a retirement, a buddy that's about to restart will do, but only as a last resort" {
  var votes = blank_votes("a1 a2 b1 c1")
  votes[id("b1")].is_leaving = true
  expect choose_buddy(first_life("a1"), 3s, visit, votes, Set(), :holder_retired)
    == note_of(3s, "a1", "c1")
  votes[id("c1")].is_leaving = true
  expect choose_buddy(first_life("a1"), 3s, visit, votes, Set(), :holder_retired)
    == note_of(3s, "a1", "b1")
}

test "a retired server isn't chosen as the buddy, though it voted" {
  votes = blank_votes("a1 a2 b1 c1")
  expect choose_buddy(first_life("a1"), 3s, visit, votes, Set.of([id("b1")]), each(Plight.all))
    == note_of(3s, "a1", "c1")
}

test "a session is given up without a retired server's vote, but not without any other's" {
  var votes = blank_votes("a1 a2 b1 b2")
  votes[id("a2")].outcome = :paired(new_pair)
  (retired, expected): (Str, Verdict) =
    each(("c1 c2", :gone), ("c1", :undecided), ("a1 c1", :undecided))
  expect decide(three_by_two, Set.of(retired.words().map(id)), visit, votes, 1m) == expected
}
