// When a session expires, and rule 11: a click keeps each copy that it reaches, answered or not.
import random
import server/scenarios
import ../main { last_line_of_story, play, two_teas }
import ../messages { Request }
import ../plan { Cue, Setup }
import ../session { Note, Time }
import ../testing/bench { Bench, is_store, is_vote, with_one_tea }
import ../testing/cues { adds, soon_after }
import ../testing/samples { add_tea, id, visit }
import ../testing/trouble { larger_shops }
import ../world

// A click at 20 minutes has reached b1, which was cut off, and never a1.
fn with_click_on_buddy() -> (Bench, Note, Time) {
  var (bench, note) = with_one_tea()
  bench.wait(20m)
  bench.cut_off.add(id("b1"))
  expect bench.click("b1", 2, none, note) == ""
  expires = bench.now + 30m
  bench.wait(2s)
  bench.release(0)
  expect bench.expiry_on("b1") == expires and bench.expiry_on("a1") != expires
  (bench, note, expires)
}

// a1 and b1 hold the basket in a pair that's 10 minutes old, and it expires in 100 milliseconds.
fn about_to_expire() -> Bench {
  var (bench, _) = with_one_tea()
  bench.wait(20m)
  bench.rehome("a1", bench.now)
  bench.wait(10m - 100ms)
  bench
}

test "each request keeps a session for 30 minutes more" {
  var (bench, note) = with_one_tea()
  for number in 2..=4 {
    bench.wait(30m - 2ms)
    expect bench.click("a1", number, none, note) == "1 tea on a1+b1"
    note = bench.note()
  }

  bench.wait(30m - 1ms)
  expect bench.click("a1", 5, none, note) == "gone"
}

test "without a majority, a pair stops serving once it's 30 minutes old" {
  var (bench, note) = with_one_tea()
  bench.wait(29m)
  bench.cut_off = Set.of([id("a2"), id("b2"), id("c1"), id("c2")])
  bench.wait(1m - 2ms)
  expect bench.click("a1", 2, none, note) == "1 tea on a1+b1"
  expect bench.click("a1", 3, none, note) == "elsewhere"
  bench.release(0)
  bench.wait(1s)
  expect bench.click("a1", 3, none, note) == "1 tea on a1+b1"
}

test "clicks don't keep a basket whose pair is over 30 minutes old" with scenarios {
  stdout = play(
    "{two_teas}; 10s split a1 c2 b1; 20m ann/1 view; 31m ann/1 view; 49m ann/1 view; 55m heal; 56m ann/1 view"
  )
  expect last_line_of_story(stdout) == " 56m00.080s  ann/1 view: the basket is gone"
  expect stdout.contains("ann, expired: 2 tea\n") and stdout.contains("One copy     never\n")
}

test "clicks keep a basket while a takeover that a split broke off leaves them unanswered"
    with scenarios {
  trouble = each(
    "10s split a1 a2 b1; 11s ann/1 view; 15s split a1 c2 b1",
    "10s restart a1; 10200ms split a1 c2 b1",
  )

  stdout = play("{two_teas}; {trouble}; 5m ann/1 view; 20m ann/1 view; 35m heal; 36m ann/1 view")
  expect last_line_of_story(stdout).ends_with(", basket: 2 tea")
}

test "a basket outlasts a split in which its clicks get no answer" with scenarios {
  cues = "{two_teas}; 10s split a1 a2 b1; 11s ann/1 view; 15s split a1 c2 b1; "
    + "20m ann/1 view; 35m heal; 36m ann/1 view"
  expect play(cues) == """
         0.091s  a1 opens ann's session, with c2 as buddy
         0.132s  ann/1 add 2 tea: confirmed by a1+c2, basket: 2 tea
        10.000s  the network parts a1 a2 b1 from the other servers
        15.000s  the network parts a1 c2 b1 from the other servers
        41.129s  ann/1 view: no answer, so the tab gives up
     20m30.042s  ann/1 view: no answer, so the tab gives up
     35m00.000s  the network is whole
     35m00.214s  a1 keeps ann's session, with c1 as buddy
     36m00.000s  ann/1 view: its note is stale, and says a1+c2
     36m00.063s  ann/1 view: confirmed by a1+c1, basket: 2 tea

    Basket       ann, preserved: 2 tea

    Shop         6 servers on 3 racks, seed 1, 37m00.063s simulated
    Baskets      1 preserved (0 through a crash), 0 expired, 0 lost, 0 never confirmed
    Clicks       2 confirmed, 0 found the basket gone, 2 unanswered
    Stale notes  1 click carried one, 0 redirects sent
    New pairs    0 by promoting the backup, 1 otherwise
    One copy     never
    Machines     0 crashes, 0 planned restarts
    Messages     67,333 sent, 37,787 lost, 0 duplicated, 0 delayed
    Rules        all held

    """
}

test "an unanswered click counts for both the copies that it reaches" with scenarios {
  stdout = play(
    "{two_teas}; 20m split a1 a2 b1; 20m1s ann/1 view; 31m crash a1; 32m start a1; 35m heal; 45m ann/1 view"
  )
  expect last_line_of_story(stdout).ends_with(", basket: 2 tea")
}

test "a new pair keeps a session for a click that reached only an older copy" {
  var (bench, _, expires) = with_click_on_buddy()
  bench.now += 1ms
  bench.rehome("a1", bench.now)
  expect bench.holders() == "a1 b1"
  expect bench.expiry_on("a1") == expires and bench.expiry_on("b1") == expires
}

test "a store that was sent before a click doesn't undo it" {
  var (bench, note) = with_one_tea()
  bench.is_slow = is_store
  expect bench.click("a1", 2, none, note) == ""
  bench.cut_off = Set.of([id("a2"), id("b2"), id("c1"), id("c2")])
  bench.now += 5s  // b1 has heard from nobody, so it can't take over.
  expect bench.click("b1", 3, none, note) == "elsewhere"
  bench.release(1)
  expect bench.servers[id("b1")].slots[visit].replica?.revision == 2
  expect bench.expiry_on("b1") == bench.now + 30m
}

test "a late repeat of an answered click leaves the two copies expiring together" {
  var (bench, _) = with_one_tea()
  repeat = Request { visit, id: add_tea(1).id, made: bench.now, change: add_tea(1), note: none }
  bench.wait(5s)
  bench.servers[id("b1")].on_request(repeat, bench.now)
  expect bench.expiry_on("b1") == bench.expiry_on("a1")
}

test "a basket isn't given up on word of a copy that a click has prolonged since" {
  var bench = about_to_expire()
  note = bench.servers[id("a1")].slots[visit].replica?.note
  bench.is_slow = is_vote
  expect bench.click("c1", 2, none, note) == ""
  expect bench.click("b1", 3, none, note) == "elsewhere"
  bench.now += 100ms
  bench.release(5)
  bench.wait(2s)
  expect bench.click("b1", 3, none, note) == "1 tea on b1+a1"
}

// Each shopper's second click comes amid splits that are short enough to break takeovers off, or
// after them. The last split is healed just before the basket would expire by that click.
test "splits never expire a basket within 30 minutes of a click, answered or not" (
  rescues: Bool,
  seed: Int,
) {
  set_time_limit(120s)
  shoppers = 12
  var rng = random.stream(seed, 3), cues = List<Cue>()
  cluster = larger_shops[rng.below(larger_shops.size)]
  servers = cluster.servers()
  trouble = soon_after(1m, 27m, edit rng)
  for _ in 0..rng.between(1, 4) {
    side = rng.sample(servers, servers.size / 2)
    cues.push(Cue { at: soon_after(trouble, 6s, edit rng), action: :split(side) })
  }

  if rng.chance(0.3) {
    cues.push(Cue {
      at: trouble - 200ms,
      action: :restart(:server(servers[rng.below(servers.size)])),
    })
  }

  for number in 0..shoppers {
    name = "s{number}"
    at = soon_after(trouble, 12s, edit rng)
    cues.push(adds(0s, name))
    cues.push(Cue { at, action: :click(name, 1, :view) })
    cues.push(Cue { at: at + 29m + 55s, action: :click(name, 1, :view) })
  }

  cues.push(Cue { at: trouble + 29m + 30s, action: :heal })
  var shown = 0
  setup = Setup { cluster, seed, rescue_after: if rescues { 5s } else { none } }
  finished = world.run(setup, cues, (at, line) => {
    if at > trouble + 29m and line.ends_with(", basket: 1 tea") { shown += 1 }
  })

  expect shown == shoppers and finished.observer.audit.violations == []
}
