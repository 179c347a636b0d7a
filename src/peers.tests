import ./testing/samples { first_life, id, three_by_two }

fn peers_hearing(names: Str) -> Peers {
  var peers = Peers.new(three_by_two, id("a1"), Set(), 0s)
  for name in names.words() {
    peers.hear(id(name), Heartbeat { boot: 1, is_leaving: false, sent: 1m }, 1m)
  }

  peers
}

test "a delayed heartbeat doesn't undo a later one" {
  var peers = peers_hearing("")
  peers.hear(id("b1"), Heartbeat { boot: 2, is_leaving: false, sent: 9s }, 9s)
  peers.hear(id("b1"), Heartbeat { boot: 1, is_leaving: false, sent: 3s }, 12s)
  expect peers.has_ended(first_life("b1")) and not peers.has_ended(first_life("b2"))
  expect not peers.is_silent(id("b1"), 13s) and peers.is_silent(id("b1"), 14s)
  expect peers.last_heard(id("b1")) == 12s
}

test "a pair can be formed with a majority in reach, counting this server" {
  expect peers_hearing("a2 b1 b2").can_form_pair(:ordinary, 1m)
  expect not peers_hearing("b1 b2").can_form_pair(:ordinary, 1m)
}

test "a retired server isn't waited for, and doesn't make a majority any smaller" {
  var peers = peers_hearing("a2 b1 b2")
  for name in ["c1", "c2"] { peers.retire(id(name)) }
  expect peers.hears_all(1m) and peers.has_ended(first_life("c1"))
  expect peers.ids() == [id("a2"), id("b1"), id("b2")]
  peers.hear(id("b1"), Heartbeat { boot: 1, is_leaving: false, sent: 2m }, 2m)
  peers.hear(id("b2"), Heartbeat { boot: 1, is_leaving: false, sent: 2m }, 2m)
  expect not peers.can_form_pair(:ordinary, 2m)
}
