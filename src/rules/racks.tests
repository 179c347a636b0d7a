// A rack's restart. It waits for two copies on other racks (rule 4), its servers go down together
// (rule 9), and with nothing wrong that takes at most 10 seconds (rule 10).
import random
import server/scenarios
import ../cluster { Cluster }
import ../main { play, two_teas }
import ../network { Faults }
import ../plan { Cue, Setup }
import ../report { clock }
import ../session { Life }
import ../sweep { Inventory }
import ../testing/bench { Bench, with_one_tea }
import ../testing/cues { adds, cue, misdeed, soon_after }
import ../testing/runs { Run, run_plan, story_of }
import ../testing/samples { id, three_by_two }
import ../testing/trouble { Chance, by_rack, check_recovery, retirements, storm, storm_length }
import ../world

const shops_of_many_racks = [
  three_by_two,
  Cluster { racks: 3, per_rack: 3 },
  Cluster { racks: 4, per_rack: 2 },
]

// At 10 seconds, this server says that its sweep has found no sessions at all.
fn blind_sweep(name: Str) -> Cue {
  blank =
    three_by_two.servers().map(server => Inventory { from: Life { server, boot: 1 }, listings: [] })
  cue(10s, misdeed(name, :rack_swept(blank)))
}

test "a session is moved off a rack altogether, and the rack's first server says when" {
  var (bench, _) = with_one_tea()
  (rack, holders, sweeper) = each((0, "b1 c1", "a1"), (1, "a1 c1", "b1"))
  bench.plan_departure(:rack(rack))
  bench.wait(200ms)
  expect bench.holders() == holders and bench.cleared.is_empty()
  bench.wait(1s)
  expect bench.cleared == Set.of([id(sweeper)])
}

test "a rack that has the only copy hands it to servers on two others" {
  var (bench, _) = with_one_tea()
  bench.reboot("b1")
  bench.plan_departure(:rack(0))
  bench.wait(1200ms)
  expect bench.holders() == "b1 c1" and bench.cleared.has(id("a1"))
}

test "with only one other rack, a rack goes on serving until its sessions expire" {
  var bench = Bench.new(Cluster { racks: 2, per_rack: 2 })
  bench.plan_departure(:rack(1))
  expect bench.click("a1", 1, :add("tea", 1), none) == "1 tea on a1+b1"
  bench.wait(30m - 1s)
  expect bench.cleared.is_empty()
  bench.wait(3s)
  expect bench.cleared.has(id("b1"))
}

test "a rack hands its sessions on before it restarts, and its retiring server stays down"
    with scenarios {
  cues = "{two_teas}; 1s bob/1 add 1 jam; 10s restart rack a; 10s retire a2; "
    + "1m ann/1 view; 1m bob/1 view"
  expect play(cues) == """
         0.091s  a1 opens ann's session, with c2 as buddy
         0.132s  ann/1 add 2 tea: confirmed by a1+c2, basket: 2 tea
         1.070s  b1 opens bob's session, with c2 as buddy
         1.101s  bob/1 add 1 jam: confirmed by b1+c2, basket: 1 jam
        10.000s  a restart of rack a is planned
        10.000s  a retirement of a2 is planned
        10.239s  c2 is promoted for ann's session, with b2 as buddy
        11.175s  a1 goes down for its planned restart
        11.175s  a2 goes down for its planned restart
        11.175s  a2 is retired
        21.175s  a1 is up, with no baskets
      1m00.000s  ann/1 view: its note is stale, and says a1+c2
      1m00.006s  a1 redirects ann/1 to c2+b2
      1m00.042s  bob/1 view: confirmed by b1+c2, basket: 1 jam
      1m00.057s  ann/1 view: confirmed by c2+b2, basket: 2 tea

    Basket       ann, preserved: 2 tea
    Basket       bob, preserved: 1 jam

    Shop         6 servers on 3 racks, seed 1, 2m00.057s simulated
    Baskets      2 preserved (0 through a crash), 0 expired, 0 lost, 0 never confirmed
    Clicks       4 confirmed, 0 found the basket gone, 0 unanswered
    Stale notes  1 click carried one, 1 redirect sent
    New pairs    1 by promoting the backup, 0 otherwise
    Rescues      0
    One copy     never
    Machines     0 crashes, 2 planned restarts (longest wait 1.175s), retired: a2
    Messages     2,605 sent, 0 lost, 0 duplicated, 0 delayed
    Rules        all held

    """
}

test "a rack doesn't go on a sweep that missed a copy on one of its servers" {
  // a1 and c2 hold the basket, and the split keeps it there.
  finished = run_plan([
    adds(0s, "ann"),
    cue(10s, :split([id("b1")])),
    cue(10s, :restart(:rack(2))),
    blind_sweep("c1"),
  ])
  expect finished.tally.restarts == 0 and finished.planned.size == 1
}

test "the audit would see a rack go while a session elsewhere has one copy" {
  cues = [
    adds(0s, "ann"),
    cue(5s, :crash(id("a1"))),
    cue(10s, :restart(:rack(1))),
    blind_sweep("b1"),
  ]
  finished = world.run(Setup { cluster: three_by_two }, cues, (_, _) => {})
  expect finished.observer.audit.violations is [only] and only.breach == :early_restart
}

test "a rack's servers go down together, and come up 10 seconds later" {
  run = Run.of_script("10s restart rack a")
  expect run.lines()
    == "a restart of rack a is planned; "
      + "a1 goes down for its planned restart; a2 goes down for its planned restart; "
      + "a1 is up, with no baskets; a2 is up, with no baskets"
  down = run.times("a1 goes down")[0]
  expect down < 20s and run.times(" goes down ") == [down, down]
  expect run.times(" is up") == [down + 10s, down + 10s]
  expect run.row("Machines") == "0 crashes, 2 planned restarts (longest wait {clock(down - 10s)})"
}

test "a rack waits while one of its servers is down" {
  victim = each("a1", "a2")
  run = Run.of_script("10s crash {victim}; 20s restart rack a; 1m start {victim}")
  expect run.times(" goes down ") is [first, second] and first == second and first > 1m
  expect run.row("Machines")
    == "1 crash, 2 planned restarts (longest wait {clock(run.times("a1 goes down")[0] - 20s)})"
}

test "a crash just before a rack goes down holds the rest of it up" {
  due = Run.of_script("10s restart rack a").times("a1 goes down")[0]
  (victim, lead) = (each("a1", "a2"), each(0..40))
  run = Run.of_script("10s restart rack a; {due.ms() - lead}ms crash {victim}")
  expect run.row("Machines") == "1 crash, 0 planned restarts, still waiting: rack a"
}

test "the rules hold when racks restart in a storm, and each goes down whole" (
  retires: Bool,
  loss: Chance,
  delay: Chance,
  seed: Int,
) {
  set_time_limit(120s)
  var rng = random.stream(seed, 3)
  cluster = shops_of_many_racks[rng.below(shops_of_many_racks.size)]
  var cues = by_rack(storm(cluster, seed))
  if retires { cues += retirements(cluster, 0s, storm_length, edit rng) }
  faults = Faults { loss, duplicate: 20, delay }
  setup = Setup { cluster, faults, seed, rescue_after: if retires { 5s } else { none } }
  check_recovery(setup, cues)

  // The story has to go on with the rest of a rack, once it tells of one server going down.
  var in_shop = cluster.servers(), due = List<Text>(), went = 0s
  _ = world.run(setup, cues, (at, line) => {
    if line.strip_suffix(" is retired") is some(name) { in_shop.retain(id => "{id}" != name) }

    if due.is_empty() and line.ends_with(" planned restart") {
      due = in_shop
        .filter(id => "{id}"[0] == line[0])
        .map(id => "{id} goes down for its planned restart")
      went = at
    }

    if not due.is_empty() { expect at == went and line == due.remove(0) }
  })

  expect due.is_empty()
}

test "with nothing wrong, each rack goes within 10 seconds of its turn, however busy the shop" (
  seed: Int,
) {
  set_time_limit(120s)
  var rng = random.stream(seed, 3), cues = List<Cue>()
  asked = soon_after(2s, 2s, edit rng)
  for _ in 0..3 {
    cues.push(Cue { at: asked, action: :restart(:rack(rng.below(3))) })
  }

  for _ in 0..600 {
    at = soon_after(0s, 40s, edit rng)
    cues.push(adds(at, "s{rng.below(100)}", rng.below(3)))
  }

  var turn = asked
  finished = world.run(Setup { cluster: three_by_two, seed }, cues, (at, line) => {
    if line.ends_with(" planned restart") { expect at - turn <= 10s }
    if line.ends_with(" is up, with no baskets") { turn = at }
  })

  expect finished.tally.restarts == 6 and finished.tally.confirmed == 600
  expect finished.observer.audit.violations == [] and finished.observer.exposures.periods == []
}

test "a rack that still waits is listed in its place in the queue" with scenarios {
  expect play(
    "{two_teas}; 10s crash b2; 20s restart b1; 21s restart rack a; 22s restart c2; 2m wait"
  ) == """
         0.091s  a1 opens ann's session, with c2 as buddy
         0.132s  ann/1 add 2 tea: confirmed by a1+c2, basket: 2 tea
        10.000s  b2 crashes
        20.000s  a restart of b1 is planned
        21.000s  a restart of rack a is planned
        22.000s  a restart of c2 is planned

    Basket       ann, preserved: 2 tea

    Shop         6 servers on 3 racks, seed 1, 3m00.000s simulated
    Baskets      1 preserved (0 through a crash), 0 expired, 0 lost, 0 never confirmed
    Clicks       1 confirmed, 0 found the basket gone, 0 unanswered
    Stale notes  0 clicks carried one, 0 redirects sent
    New pairs    0 by promoting the backup, 0 otherwise
    One copy     never
    Machines     1 crash, 0 planned restarts, still waiting: b1 rack a c2
    Messages     4,576 sent, 0 lost, 0 duplicated, 0 delayed
    Rules        all held

    """
}

test "the next restart waits for the whole rack, even if one of its servers is started early" {
  is_early = each(false, true)
  run = Run.of_script(
    "10s restart rack a; 10s restart b1; {if is_early { "12s start a1" } else { "" }}"
  )
  up = run.times("a2 goes down")[0] + 10s
  expect run.times(" is up")[..2] == [if is_early { 12s } else { up }, up]
  expect run.times("b1 goes down") is [down] and down > up
  expect run.numbers("Machines") == [0, 3]
}

test "a rack that's next goes on taking sessions while the one before it is down" {
  run = Run.of_script("10s restart rack a; 10s restart rack b; 11s ann/1 view")
  expect run.times("a1 goes down")[0] < 11s and run.times("confirmed")[0] < 14s
  expect run.numbers("Machines") == [0, 4]
}

test "a rack restarts without its retired server" {
  run = Run.of_script("10s retire a1; 1m restart rack a")
  expect run.lines()
    .ends_with("rack a is planned; a2 goes down for its planned restart; a2 is up, with no baskets")

  expect run.numbers("Machines") == [0, 1] and run.row("Machines").ends_with("retired: a1")
}

test "a rack's next server sweeps for it once the first is retired" {
  var (bench, _) = with_one_tea()
  bench.plan_departure(:rack(2))
  bench.retire("c1")
  bench.wait(1s)
  expect bench.cleared == Set.of([id("c2")])
}

test "a waiting rack goes ahead without a server that crashes and is retired" {
  (victim, other) = each(("a1", "a2"), ("a2", "a1"))
  expect story_of("10s restart rack a; 10s100ms crash {victim}; 20s retire {victim}").ends_with(
    "{victim} is retired; {other} goes down for its planned restart; {other} is up, with no baskets"
  )
}

test "a server that waits to retire behind its rack's restart is retired once they're all down" {
  expect story_of("1s restart rack a; 1s retire a1").ends_with(
    "a1 goes down for its planned restart; a2 goes down for its planned restart; "
      + "a1 is retired; a2 is up, with no baskets"
  )
}

test "a restart of a rack that's all retired does nothing" with scenarios {
  expect play("10s retire a1; 10s retire a2; 1m restart rack a") == """
        10.000s  a retirement of a1 is planned
        10.000s  a retirement of a2 is planned
        10.173s  a1 is retired
        11.335s  a2 is retired


    Shop         6 servers on 3 racks, seed 1, 2m00.000s simulated
    Baskets      0 preserved (0 through a crash), 0 expired, 0 lost, 0 never confirmed
    Clicks       0 confirmed, 0 found the basket gone, 0 unanswered
    Stale notes  0 clicks carried one, 0 redirects sent
    New pairs    0 by promoting the backup, 0 otherwise
    Rescues      0
    One copy     never
    Machines     0 crashes, 0 planned restarts, retired: a1 a2
    Messages     1,664 sent, 0 lost, 0 duplicated, 0 delayed
    Rules        all held

    """
}

test "a rack's queued restart is dropped when its last server retires" with scenarios {
  expect play("10s crash a1; 10s crash a2; 20s restart rack a; 30s retire a1; 30s retire a2") == """
        10.000s  a1 crashes
        10.000s  a2 crashes
        20.000s  a restart of rack a is planned
        30.000s  a1 is retired
        30.000s  a2 is retired


    Shop         6 servers on 3 racks, seed 1, 1m30.000s simulated
    Baskets      0 preserved (0 through a crash), 0 expired, 0 lost, 0 never confirmed
    Clicks       0 confirmed, 0 found the basket gone, 0 unanswered
    Stale notes  0 clicks carried one, 0 redirects sent
    New pairs    0 by promoting the backup, 0 otherwise
    Rescues      0
    One copy     never
    Machines     2 crashes, 0 planned restarts, retired: a1 a2
    Messages     1,420 sent, 0 lost, 0 duplicated, 0 delayed
    Rules        all held

    """
}
