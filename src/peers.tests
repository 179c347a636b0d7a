import ./samples { first_life, id, three_by_two }

fn peers_hearing(names: Str) -> Peers {
  var peers = Peers.new(three_by_two, id("a1"), 0s)
  for name in names.words() {
    peers.hear(id(name), Heartbeat { boot: 1, is_leaving: false, sent: 1m }, 1m)
  }

  peers
}

test "a delayed heartbeat doesn't undo a later one" {
  var peers = peers_hearing("")
  peers.hear(id("b1"), Heartbeat { boot: 2, is_leaving: false, sent: 9s }, 9s)
  peers.hear(id("b1"), Heartbeat { boot: 1, is_leaving: false, sent: 3s }, 12s)
  expect peers.has_rebooted(first_life("b1")) and not peers.has_rebooted(first_life("b2"))
  expect not peers.is_silent(id("b1"), 13s) and peers.is_silent(id("b1"), 14s)
  expect peers.last_heard(id("b1")) == 12s
}

test "a pair can be formed with a majority in reach, counting this server" {
  expect peers_hearing("a2 b1 b2").can_form_pair(1m)
  expect not peers_hearing("b1 b2").can_form_pair(1m)
}
