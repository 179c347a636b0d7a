import ./testing/bench {
  Bench, is_canvass, is_inventory, is_record, is_recorded, is_store, is_stored, is_vote,
  with_one_tea,
}
import ./testing/samples { add_tea, id, visit }

// Whether the server has finished a takeover of the sample session.
pub fn has_won(server: Server) -> Bool { server.won.has(visit) }

pub fn has_job(server: Server) -> Bool { server.jobs.has(visit) }

test "each request keeps a session for 30 minutes more" {
  var (bench, note) = with_one_tea()
  for number in 2..=4 {
    bench.wait(30m - 2ms)
    expect bench.click("a1", number, none, note) == "1 tea on a1+b1"
    note = bench.note()
  }

  bench.wait(30m - 1ms)
  expect bench.click("a1", 5, none, note) == "gone"
}

test "without a majority, a pair stops serving once it's 30 minutes old" {
  var (bench, note) = with_one_tea()
  bench.wait(29m)
  bench.cut_off = Set.of([id("a2"), id("b2"), id("c1"), id("c2")])
  bench.wait(1m - 2ms)
  expect bench.click("a1", 2, none, note) == "1 tea on a1+b1"
  expect bench.click("a1", 3, none, note) == "elsewhere"
  bench.release(0)
  bench.wait(1s)
  expect bench.click("a1", 3, none, note) == "1 tea on a1+b1"
}

// A click at 20 minutes has reached b1, which was cut off, and never a1.
fn with_click_on_buddy() -> (Bench, Note, Time) {
  var (bench, note) = with_one_tea()
  bench.wait(20m)
  bench.cut_off.add(id("b1"))
  expect bench.click("b1", 2, none, note) == ""
  expires = bench.now + 30m
  bench.wait(2s)
  bench.release(0)
  expect bench.expiry_on("b1") == expires and bench.expiry_on("a1") != expires
  (bench, note, expires)
}

test "a new pair keeps a session for a click that reached only an older copy" {
  var (bench, _, expires) = with_click_on_buddy()
  bench.now += 1ms
  bench.rehome("a1", bench.now)
  expect bench.holders() == "a1 b1"
  expect bench.expiry_on("a1") == expires and bench.expiry_on("b1") == expires
}

test "a store that was sent before a click doesn't undo it" {
  var (bench, note) = with_one_tea()
  bench.is_slow = is_store
  expect bench.click("a1", 2, none, note) == ""
  bench.cut_off = Set.of([id("a2"), id("b2"), id("c1"), id("c2")])
  bench.now += 5s  // b1 has heard from nobody, so it can't take over.
  expect bench.click("b1", 3, none, note) == "elsewhere"
  bench.release(1)
  expect bench.servers[id("b1")].slots[visit].replica?.revision == 2
  expect bench.expiry_on("b1") == bench.now + 30m
}

test "a late repeat of an answered click leaves the two copies expiring together" {
  var (bench, _) = with_one_tea()
  repeat = Request { visit, id: add_tea(1).id, made: bench.now, change: add_tea(1), note: none }
  bench.wait(5s)
  bench.servers[id("b1")].on_request(repeat, bench.now)
  expect bench.expiry_on("b1") == bench.expiry_on("a1")
}

// a1 and b1 hold the basket in a pair that's 10 minutes old, and it expires in 100 milliseconds.
fn about_to_expire() -> Bench {
  var (bench, _) = with_one_tea()
  bench.wait(20m)
  bench.rehome("a1", bench.now)
  bench.wait(10m - 100ms)
  bench
}

test "a basket isn't given up on word of a copy that a click has prolonged since" {
  var bench = about_to_expire()
  note = bench.servers[id("a1")].slots[visit].replica?.note
  bench.is_slow = is_vote
  expect bench.click("c1", 2, none, note) == ""
  expect bench.click("b1", 3, none, note) == "elsewhere"
  bench.now += 100ms
  bench.release(5)
  bench.wait(2s)
  expect bench.click("b1", 3, none, note) == "1 tea on b1+a1"
}
