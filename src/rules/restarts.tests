// Rule 4: a planned restart waits until every unexpired session has two copies on other servers.
import server/scenarios
import ../cluster { Cluster }
import ../main { play }
import ../messages { Message }
import ../testing/bench {
  Bench, is_inventory, is_not_heartbeat, is_store, with_missed_store, with_one_tea,
}
import ../testing/cues { cue }
import ../testing/runs { run_plan }
import ../testing/samples { id }

fn is_store_or_inventory(message: Message) -> Bool { is_store(message) or is_inventory(message) }

test "an idle session is moved off its primary or its buddy before a planned restart" {
  var (bench, _) = with_one_tea()
  (leaving, holders) = each(("a1", "a2 b1"), ("b1", "a1 b2"))
  bench.plan_departure(:server(id(leaving)))
  bench.wait(200ms)
  expect bench.holders() == holders and bench.cleared.is_empty()
  bench.wait(1s)
  expect bench.cleared.has(id(leaving))
}

test "a sweep moves a session that's in the middle of a request" {
  var (bench, note) = with_one_tea()
  bench.is_slow = is_store
  expect bench.click("a1", 2, :add("jam", 1), note) == ""
  bench.plan_departure(:server(id("b1")))
  bench.wait(200ms)
  bench.release(0)
  bench.wait(200ms)
  expect bench.answered() == "1 tea, 1 jam on a1+b2"
}

test "a sweep moves a session once in each round, and never onto a server that's leaving" {
  var (bench, _) = with_one_tea()
  bench.now += 1ms
  round_began = bench.now
  bench.rehome("c1", round_began)
  expect bench.holders() == "a1 c1"
  bench.now += 1ms
  bench.rehome("b2", round_began)
  expect bench.holders() == "a1 c1"
  bench.plan_departure(:server(id("b2")))
  bench.rehome("b2", bench.now)
  expect bench.holders() == "a1 c1"
}

test "a leaving server that has the only copy hands it to others" {
  var (bench, _) = with_one_tea()
  bench.reboot("a1")
  bench.plan_departure(:server(id("b1")))
  bench.wait(1200ms)
  expect bench.holders() == "a1 b2" and bench.cleared.has(id("b1"))
}

test "a planned restart waits while a server is silent" {
  var (bench, _) = with_one_tea()
  bench.cut_off.add(id("a1"))
  bench.plan_departure(:server(id("c2")))
  bench.wait(1m)
  expect bench.cleared.is_empty()
  bench.cut_off.clear()
  bench.wait(3s)
  expect bench.cleared.has(id("c2"))
}

test "with nowhere to move a session, a server goes on serving it until it expires" {
  var bench = Bench.new(Cluster { racks: 2, per_rack: 1 })
  bench.plan_departure(:server(id("b1")))
  expect bench.click("a1", 1, :add("tea", 1), none) == "1 tea on a1+b1"
  bench.wait(30m - 1s)
  expect bench.cleared.is_empty()
  bench.wait(3s)
  expect bench.cleared.has(id("b1"))
}

test "a planned restart waits for a session whose buddy's copy has expired" {
  var bench = with_missed_store()
  bench.wait(11m)
  bench.release(0)
  bench.is_slow = is_store
  bench.plan_departure(:server(id("c2")))
  bench.wait(5s)
  expect bench.holders() == "a1" and bench.cleared.is_empty()
  bench.release(0)
  bench.wait(3s)
  expect bench.holders() == "a1 b1" and bench.cleared.has(id("c2"))
}

test "a restart waits for a lone copy that was listed as about to expire, and prolonged since" {
  var (bench, note) = with_one_tea()
  bench.wait(1m)
  bench.cut_off.add(id("a1"))
  expect bench.click("a1", 2, none, note) == ""
  bench.wait(2s)

  // a1 keeps choosing new pairs, but b1 never gets the basket, and its copy expires a minute early.
  bench.release(0)
  bench.is_slow = is_store
  bench.wait(30m - 2500ms)
  bench.is_slow = is_store_or_inventory
  bench.plan_departure(:server(id("c2")))
  bench.wait(200ms)
  bench.delayed.retain(letter => is_inventory(letter.message))
  expect bench.click("a1", 3, none, note) == ""
  bench.now += 500ms
  bench.release(5)
  expect bench.holders() == "a1" and bench.cleared.is_empty()
}

test "inventories are too old after a second, whether or not another round has begun" {
  var bench = Bench.new()
  bench.is_slow = is_inventory
  bench.plan_departure(:server(id("a1")))
  bench.wait(200ms)
  lateness = each(999ms, 1s)
  if each(true, false) { bench.wait(lateness) } else { bench.now += lateness }
  bench.release(5)
  expect bench.cleared.is_empty() == (lateness == 1s)
}

test "an inventory clears no restart once its server is known to have rebooted" {
  var (bench, _) = with_one_tea()
  bench.is_slow = is_inventory
  bench.plan_departure(:server(id("c2")))
  bench.wait(200ms)
  bench.reboot("b1")
  bench.is_slow = is_not_heartbeat
  bench.wait(200ms)
  bench.release(5)
  expect bench.holders() == "a1" and bench.cleared.is_empty()
  bench.wait(4s)
  expect bench.holders() == "a1 b1" and bench.cleared.has(id("c2"))
}

test "a planned restart is asked for again after a crash" {
  finished = run_plan([
    cue(0s, :crash(id("a1"))),
    cue(1s, :restart(:server(id("a1")))),
    cue(9s, :start(id("a1"))),
  ])
  expect finished.tally.restarts == 1 and finished.planned.is_empty()
}

test "two servers of a rack that restart singly go in turn" with scenarios {
  expect play("10s restart a1; 10s restart a2") == """
        10.000s  a restart of a1 is planned
        10.000s  a restart of a2 is planned
        10.173s  a1 goes down for its planned restart
        20.173s  a1 is up, with no baskets
        20.543s  a2 goes down for its planned restart
        30.543s  a2 is up, with no baskets


    Shop         6 servers on 3 racks, seed 1, 1m20.543s simulated
    Baskets      0 preserved (0 through a crash), 0 expired, 0 lost, 0 never confirmed
    Clicks       0 confirmed, 0 found the basket gone, 0 unanswered
    Stale notes  0 clicks carried one, 0 redirects sent
    New pairs    0 by promoting the backup, 0 otherwise
    One copy     never
    Machines     0 crashes, 2 planned restarts (longest wait 10.543s)
    Messages     2,420 sent, 0 lost, 0 duplicated, 0 delayed
    Rules        all held

    """
}
