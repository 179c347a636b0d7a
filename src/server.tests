import ./testing/bench {
  Bench, is_canvass, is_inventory, is_record, is_recorded, is_store, is_stored, is_vote,
  with_one_tea,
}
import ./testing/samples { add_tea, id, visit }

test "each request keeps a session for 30 minutes more" {
  var (bench, note) = with_one_tea()
  for number in 2..=4 {
    bench.wait(30m - 2ms)
    expect bench.click("a1", number, none, note) == "1 tea on a1+b1"
    note = bench.note()
  }

  bench.wait(30m - 1ms)
  expect bench.click("a1", 5, none, note) == "gone"
}

test "without a majority, a pair stops serving once it's 30 minutes old" {
  var (bench, note) = with_one_tea()
  bench.wait(29m)
  bench.cut_off = Set.of([id("a2"), id("b2"), id("c1"), id("c2")])
  bench.wait(1m - 2ms)
  expect bench.click("a1", 2, none, note) == "1 tea on a1+b1"
  expect bench.click("a1", 3, none, note) == "elsewhere"
  bench.release(0)
  bench.wait(1s)
  expect bench.click("a1", 3, none, note) == "1 tea on a1+b1"
}

test "a buddy rescues a session once its primary has gone unheard for long enough" {
  var (bench, _) = with_one_tea(rescue_after: 10s)
  expires = bench.expiry_on("b1")
  bench.wait(200ms)  // Everyone's heartbeat goes now.
  bench.cut_off.add(id("a1"))
  bench.wait(9800ms)
  expect bench.rescuers == []
  bench.wait(200ms)
  expect bench.rescuers == [id("b1")] and bench.holders() == "a1 a2 b1"
  expect bench.expiry_on("a2") == expires
  bench.wait(1m)
  expect bench.rescuers == [id("b1")]
}

test "a rescue waits for a majority, and keeps trying if it's broken off at any stage" {
  var (bench, note) = with_one_tea(rescue_after: 5s)
  bench.cut_off = Set.of([id("a1"), id("c1"), id("c2")])
  bench.wait(20s)
  expect bench.servers[id("b1")].slots[visit].promised == note.term()
  bench.cut_off = Set.of([id("a1")])
  bench.is_slow = each(is_canvass, is_store, is_record)
  bench.wait(10s)
  expect bench.rescuers == []
  bench.release(0)
  bench.cut_off.add(id("a1"))
  bench.wait(3s)
  expect bench.rescuers == [id("b1")]
  expect bench.click("b1", 2, none, note) == "1 tea on b1+a2"
}

test "a primary that was only cut off confirms nothing after the rescue" {
  var (bench, note) = with_one_tea(rescue_after: 5s)
  bench.cut_off.add(id("a1"))
  bench.wait(6s)
  bench.release(0)
  expect bench.click("a1", 2, :add("jam", 1), note) == "moved to b1+a2"
}

test "a takeover for a click, or after a known reboot, is no rescue" {
  var (bench, note) = with_one_tea(rescue_after: 5s)
  if each(true, false) {
    bench.reboot("a1")
    bench.wait(2s)
  } else {
    bench.cut_off.add(id("a1"))
    bench.wait(5s)  // A rescue is due, and would start at the next tick.
    expect bench.click("b1", 2, none, note) == "1 tea on b1+a2"
  }

  expect bench.servers[id("b1")].won.has(visit) and bench.rescuers == []
}

test "a buddy doesn't count the silence from before its pair began" {
  var bench = Bench.new(rescue_after: 5s)
  bench.cut_off.add(id("a1"))
  bench.wait(1m)
  bench.cut_off.clear()
  for other in ["a2", "b1", "b2", "c1", "c2"] {
    heartbeat = Heartbeat { boot: 1, is_leaving: false, sent: bench.now }
    bench.servers[id("a1")].on_message(id(other), :heartbeat(heartbeat), bench.now)
  }

  expect bench.click("a1", 1, :add("tea", 1), none) == "1 tea on a1+b1"
  bench.cut_off.add(id("a1"))
  bench.wait(4800ms)
  expect bench.rescuers == []
  bench.wait(1s)
  expect bench.rescuers == [id("b1")]
}

test "a retired primary's session is rescued at once, and a retired buddy is replaced at once" {
  var (bench, _) = with_one_tea()
  (name, holders, rescuers): (Str, Str, List<ServerId>) =
    each(("a1", "a2 b1", [id("b1")]), ("b1", "a1 b2", []))
  bench.retire(name)
  expect bench.holders() == holders and bench.rescuers == rescuers
}

test "a buddy that's waiting to restart rescues the session, and then hands it on" {
  var (bench, _) = with_one_tea()
  bench.plan_departure(:server(id("b1")))
  bench.retire("a1")
  expect bench.rescuers == [id("b1")]
  bench.wait(2s)
  expect bench.holders() == "a2 b2" and bench.cleared.has(id("b1"))
}

test "a session that expired a moment ago isn't rescued" {
  var (bench, note) = with_one_tea()
  bench.wait(30m - 1ms)
  bench.retire("a1")
  expect bench.holders() == "b1" and bench.servers[id("b1")].slots[visit].promised == note.term()
}

test "a change that was with a retired buddy is confirmed by another, and not by its late word" {
  var (bench, note) = with_one_tea()
  bench.is_slow = is_stored
  expect bench.click("a1", 2, :add("jam", 1), note) == ""
  bench.retire("b1")
  bench.release(2)
  expect bench.answered() == "1 tea, 1 jam on a1+b2"
}

test "a takeover that had chosen a retired buddy starts again with another" {
  var (bench, note) = with_one_tea()
  bench.is_slow = each(is_store, is_stored, is_recorded)
  expect bench.click("c1", 2, none, note) == ""
  bench.is_slow = is_inventory
  bench.retire("a1")
  bench.release(9)
  expect bench.click("c1", 2, none, note) == "1 tea on c1+a2"
}

test "word that a basket is gone stops waiting for a server as soon as that's retired" {
  var (bench, note) = with_one_tea()
  bench.cut_off.add(id("a1"))
  bench.reboot("b1")
  expect bench.click("b1", 2, none, note) == ""
  bench.retire("a1")
  expect bench.answered() == "gone"
}

test "a restart doesn't wait for a retired server, even after a reboot" {
  var (bench, _) = with_one_tea()
  bench.retire("c1")
  bench.reboot("c2")
  bench.wait(10s)
  bench.plan_departure(:server(id("c2")))
  bench.wait(200ms)
  expect bench.cleared.has(id("c2"))
}

test "a server that retirements have left alone on its rack goes on serving while it waits" {
  var bench = Bench.new(Cluster { racks: 2, per_rack: 2 })
  bench.retire("b2")
  bench.plan_departure(:server(id("b1")))
  expect bench.click("a1", 1, :add("tea", 1), none) == "1 tea on a1+b1"
  bench.wait(1m)
  expect bench.cleared.is_empty()
}

test "a rescue doesn't wait for a takeover that the retired server had begun" {
  var (bench, _) = with_one_tea()
  bench.now += 1ms
  bench.is_slow = is_store
  bench.rehome("a1", bench.now)
  bench.release(0)
  bench.retire("a1")
  expect bench.rescuers == [id("b1")]
}

// A click at 20 minutes has reached b1, which was cut off, and never a1.
fn with_click_on_buddy() -> (Bench, Note, Time) {
  var (bench, note) = with_one_tea()
  bench.wait(20m)
  bench.cut_off.add(id("b1"))
  expect bench.click("b1", 2, none, note) == ""
  expires = bench.now + 30m
  bench.wait(2s)
  bench.release(0)
  expect bench.expiry_on("b1") == expires and bench.expiry_on("a1") != expires
  (bench, note, expires)
}

test "a new pair keeps a session for a click that reached only an older copy" {
  var (bench, _, expires) = with_click_on_buddy()
  bench.now += 1ms
  bench.rehome("a1", bench.now)
  expect bench.holders() == "a1 b1"
  expect bench.expiry_on("a1") == expires and bench.expiry_on("b1") == expires
}

test "a store that was sent before a click doesn't undo it" {
  var (bench, note) = with_one_tea()
  bench.is_slow = is_store
  expect bench.click("a1", 2, none, note) == ""
  bench.cut_off = Set.of([id("a2"), id("b2"), id("c1"), id("c2")])
  bench.now += 5s  // b1 has heard from nobody, so it can't take over.
  expect bench.click("b1", 3, none, note) == "elsewhere"
  bench.release(1)
  expect bench.servers[id("b1")].slots[visit].replica?.revision == 2
  expect bench.expiry_on("b1") == bench.now + 30m
}

test "a late repeat of an answered click leaves the two copies expiring together" {
  var (bench, _) = with_one_tea()
  repeat = Request { visit, id: add_tea(1).id, made: bench.now, change: add_tea(1), note: none }
  bench.wait(5s)
  bench.servers[id("b1")].on_request(repeat, bench.now)
  expect bench.expiry_on("b1") == bench.expiry_on("a1")
}

// a1 and b1 hold the basket in a pair that's 10 minutes old, and it expires in 100 milliseconds.
fn about_to_expire() -> Bench {
  var (bench, _) = with_one_tea()
  bench.wait(20m)
  bench.rehome("a1", bench.now)
  bench.wait(10m - 100ms)
  bench
}

test "a basket isn't given up on word of a copy that a click has prolonged since" {
  var bench = about_to_expire()
  note = bench.servers[id("a1")].slots[visit].replica?.note
  bench.is_slow = is_vote
  expect bench.click("c1", 2, none, note) == ""
  expect bench.click("b1", 3, none, note) == "elsewhere"
  bench.now += 100ms
  bench.release(5)
  bench.wait(2s)
  expect bench.click("b1", 3, none, note) == "1 tea on b1+a1"
}

test "a new pair after a retirement doesn't wait for a sweep's takeover that's stuck" {
  var (bench, _) = with_one_tea()
  bench.is_slow = each(is_vote, is_store, is_stored)
  bench.plan_departure(:server(id("a1")))
  bench.wait(200ms)
  expect bench.servers[id("b1")].jobs.has(visit)
  bench.release(0)
  bench.retire("a1")
  expect bench.holders() == "a2 b1" and bench.servers[id("b1")].won.has(visit)
}
