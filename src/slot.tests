import ./testing/samples { note_of, replica_of }

const first = note_of(1s, "a1", "b1")
const second = note_of(2s, "b1", "c1")

fn holding(revision: u8) -> Slot {
  var slot = Slot.new(first.term())
  expect slot.hold(replica_of(first, revision))
  slot
}

test "a late revision doesn't replace a later one" {
  var slot = holding(5)
  expect slot.hold(replica_of(first, 3))
  expect slot.replica == replica_of(first, 5)
}

test "a promise shuts the old primary out, even after a reboot" {
  var slot = holding(1)
  expect slot.promise(second.term())
  expect not slot.hold(replica_of(first, 2))
  slot.lose_memory()
  expect not slot.hold(replica_of(first, 2)) and not slot.record(:paired(first))
  expect slot.replica is none
}

test "of two takeovers at the same instant, one wins" {
  rival = note_of(1s, "b1", "a1")
  var slot = Slot.new(first.term())
  expect slot.promise(rival.term()) and not slot.promise(first.term())
}

test "a replica is dropped for a later outcome, but not for its own" {
  var slot = holding(1)
  expect slot.record(:paired(first)) and slot.replica is not none
  expect slot.record(:paired(second)) and slot.replica is none
}

test "a replica expires on the dot, and its term is forgotten once nothing of it can be left" {
  slot = holding(1)
  expect slot.live_replica(30m + 999ms) is not none and slot.live_replica(30m + 1s) is none
  expect not slot.can_forget(60m) and slot.can_forget(60m + 1s)
}
