// A retirement. A running server first hands its sessions on (rule 4). It then never comes back,
// and nothing waits for it (rule 7).
import server/scenarios
import ../cluster { Cluster }
import ../main { play, two_teas }
import ../testing/bench { Bench, with_one_tea }
import ../testing/cues { adds, cue }
import ../testing/runs { Run, first_basket, run_plan, story_of }
import ../testing/samples { id }
import ../world { first_pair }

test "running servers retire in turn, and an old tab still finds its basket" with scenarios {
  stdout = play("{two_teas}; 10s retire a1; 10s retire c2; 5m ann/1 view")
  expect stdout.contains("ann/1 view: confirmed by b1+a2, basket: 2 tea\n")
  expect stdout.contains("Rescues      0\nOne copy     never\n")
  expect stdout.contains("Machines     0 crashes, 0 planned restarts, retired: a1 c2\n")
}

test "a server that waits to retire goes on serving" with scenarios {
  stdout = play("{two_teas}; 10s crash b1; 20s retire a1; 4m ann/1 view; 5m wait")
  expect stdout.contains("ann/1 view: confirmed by a1+c2") and stdout.contains("Rescues      0\n")
  expect stdout.contains("1 crash, 0 planned restarts, still waiting: a1 (to retire)\n")
}

test "a server that retirements have left alone on its rack goes on serving while it waits" {
  var bench = Bench.new(Cluster { racks: 2, per_rack: 2 })
  bench.retire("b2")
  bench.plan_departure(:server(id("b1")))
  expect bench.click("a1", 1, :add("tea", 1), none) == "1 tea on a1+b1"
  bench.wait(1m)
  expect bench.cleared.is_empty()
}

test "a restart that's queued ahead of its server's retirement goes ahead" with scenarios {
  expect play("10s restart a1; 10s retire a1") == """
        10.000s  a restart of a1 is planned
        10.000s  a retirement of a1 is planned
        10.173s  a1 goes down for its planned restart
        10.173s  a1 is retired


    Shop         6 servers on 3 racks, seed 1, 1m10.173s simulated
    Baskets      0 preserved (0 through a crash), 0 expired, 0 lost, 0 never confirmed
    Clicks       0 confirmed, 0 found the basket gone, 0 unanswered
    Stale notes  0 clicks carried one, 0 redirects sent
    New pairs    0 by promoting the backup, 0 otherwise
    Rescues      0
    One copy     never
    Machines     0 crashes, 1 planned restart (longest wait 0.173s), retired: a1
    Messages     1,540 sent, 0 lost, 0 duplicated, 0 delayed
    Rules        all held

    """
}

test "a server that crashes while it waits to retire goes at once, and loses its restarts" {
  run = Run.of_script("""
    1s crash b1
    2s restart c1
    2s restart a1
    2s retire c2
    2s retire a1
    2s restart a1
    2s restart b2
    9s crash a1
    """)
  expect run.times("a1 is retired") == [9s]
  expect run.row("Machines")
    == "2 crashes, 0 planned restarts, retired: a1, still waiting: c1 c2 (to retire) b2"
}

test "a server that's down for a planned restart is retired at once, and doesn't come up" {
  (retire_at, planned) = each(("5s", ""), ("1s", "a retirement of a1 is planned; "))
  expect story_of("1s restart a1; {retire_at} retire a1")
    == "a restart of a1 is planned; {planned}a1 goes down for its planned restart; a1 is retired"
}

test "cues about a retired server do nothing, and nor does a second one to retire it" {
  expect story_of(
    "1s retire a1; 1s retire a1; 9s crash a1; 9s start a1; 9s restart a1; 9s retire a1"
  ) == "a retirement of a1 is planned; a1 is retired"
}

test "a server that was down or cut off at the time knows of a retirement" {
  (trouble, relief) = each(("crash b1", "start b1"), ("split b1", "heal"))
  run = Run.of_script("1s crash a1; 1s {trouble}; 2s retire a1; 9s {relief}; 9s restart b1")
  expect run.count("b1 goes down") == 1
}

test "a restart doesn't wait for a retired server, even after a reboot" {
  var (bench, _) = with_one_tea()
  bench.retire("c1")
  bench.reboot("c2")
  bench.wait(10s)
  bench.plan_departure(:server(id("c2")))
  bench.wait(200ms)
  expect bench.cleared.has(id("c2"))
}

test "a dead server's retirement rescues its session, and lets a restart go ahead" {
  run = Run.of_script("0s ann/1 add 2 tea; 10s crash a1; 20s restart b1; 1m retire a1; 2m start a1")
  expect run.times("a1 is retired") == [1m] and run.count("retirement") == 0
  expect run.lines().ends_with(
    "a1 is retired; c2 rescues ann's session, with a2 as buddy; "
      + "b1 goes down for its planned restart; b1 is up, with no baskets"
  )

  expect run.row("Machines").starts_with("1 crash, 1 planned restart (")
  expect run.row("Machines").ends_with("), retired: a1") and run.row("Rescues") == "1"
}

test "word that a basket is gone stops waiting for a server as soon as that's retired" {
  var (bench, note) = with_one_tea()
  bench.cut_off.add(id("a1"))
  bench.reboot("b1")
  expect bench.click("b1", 2, none, note) == ""
  bench.retire("a1")
  expect bench.answered() == "gone"
}

test "a shopper is told of a lost basket once its dead server is retired" with scenarios {
  stdout =
    play("{two_teas}; 10s crash a1; 10s crash c2; 20s start c2; 30s retire a1; 1m ann/1 view")
  expect stdout.contains("ann/1 view: the basket is gone\n")
  expect stdout.contains("ann, lost: 2 tea\n")
}

test "a tab whose note names only retired servers finds its basket at once" (seed: Int) {
  pair = first_pair(run_plan([adds(0s, "ann")], seed: seed))
  retirements = [cue(5s, :retire(pair.primary.server)), cue(5s, :retire(pair.buddy.server))]
  finished = run_plan(retirements + [adds(0s, "ann"), adds(20s, "ann", item: "jam")], seed: seed)
  expect first_basket(finished) == (:preserved, "1 tea, 1 jam") and finished.retired.size == 2
  expect finished.now < 21s + 1m  // A run ends a minute after its last click.
}
