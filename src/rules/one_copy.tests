// Rule 13: the report counts a basket's time with one copy once, and never says that it was lost if
// its shopper got it back.
import random
import server/scenarios
import ../exposure { Ending }
import ../main { last_line_of_story, play, two_teas }
import ../plan { Action, Cue, Setup }
import ../session { Time, Visit }
import ../testing/cues { adds, cue, soon_after }
import ../testing/lull { Shop }
import ../testing/runs { run_plan }
import ../testing/samples { three_by_two, visit }
import ../testing/scene { Scene }
import ../watch { Fate }
import ../world { World, holders_of, keepers_of }

const unfinished_rescue =
  "10s split a1; 15062ms split c2 a2; 15100ms crash c2; 15100ms crash a2; 15100ms split a1"

// Returns the report's lines about periods with one copy.
fn one_copy(stdout: Str) -> Text {
  (_, some(rest)) = stdout.cut_text("One copy     ") else panic("the report has that row")
  rest.cut_text("\nMachines").0
}

// One server is cut off, and clicks have its sessions taken over. Amid those takeovers, two others
// may be cut off in turn, and then crash.
fn broken_takeovers(seed: Int) -> List<Cue> {
  var rng = random.new(seed), cues = List<Cue>()
  servers = rng.sample(three_by_two.servers(), 3)
  for number in 0..200 {
    cues.push(adds(0s, "s{number}"))
    cues.push(cue(soon_after(20s, 60ms, edit rng), :click("s{number}", 1, :view)))
  }

  at = soon_after(22s + 30ms, 60ms, edit rng)
  cues += [cue(19s, :split(servers[..1])), cue(at, :split(servers[1..]))]
  for victim in servers[1..] { cues.push(cue(at + 50ms * rng.below(2), :crash(victim))) }
  if rng.chance(0.4) { cues.push(cue(at, :crash(servers[0]))) }
  cues + [cue(at + 50ms, :split(servers[..1]))]
}

fn expect_no_overlap(finished: World) {
  var counted_until = Map<Visit, Time>()
  for period in finished.observer.exposures.periods {
    expect (counted_until.get(period.visit) else 0s) <= period.from <= period.to
    counted_until[period.visit] = period.to
  }
}

test "a period with one copy ends in a repair, a loss, an expiry or the end of the run" {
  var scene = Scene.new()
  scene.crash("a1")
  (ending, length, fate): (Ending, Duration, Fate) = each(
    (:repaired, 2s, :preserved),
    (:lost, 5s, :lost),
    (:expired, 30m, :expired),
    (:ongoing, 5s, :preserved),
  )

  if ending == :repaired { scene.bench.wait(length) } else { scene.bench.now += length }
  if ending == :lost { scene.crash("b1") }
  scene.observer.finish(scene.bench.servers, scene.bench.now)
  expect scene.observer.exposures.periods is [only]
    and only.ending == ending
    and only.to - only.from == length
  expect scene.observer.watches[visit].fate(scene.bench.now) == fate and scene.breaches() == []
}

test "an idle backup is the only copy until it expires" with scenarios {
  stdout = play("0s ann/1 add 1 tea; 5s crash a1; 31m wait")
  expect stdout.contains("ann, expired: 1 tea\n")
  expect stdout.contains("ann on c2: 29m55.091s from 5.000s, until it expired\n")
}

test "a basket that an unanswered click kept on one server is reported there" with scenarios {
  // The buddy's copy has expired by the time that the tab tries it.
  cues = "0s ann/1 add 1 tea; 20m split a1; 29m59s ann/1 view"
  (last_cue, fate, period) = each(
    ("40m wait", "preserved", "10m59.921s from 30m00.079s, until the run ended"),
    ("40m crash b1", "lost", "9m59.921s from 30m00.079s, until it was lost"),
    ("60m wait", "expired", "29m58.939s from 30m00.079s, until it expired"),
  )

  stdout = play("{cues}; {last_cue}", "--racks 2 --per-rack 1")
  expect stdout.contains("ann, {fate}: 1 tea\n") and stdout.contains("ann on b1: {period}\n")
}

test "a period begins as the first copy expires, though a click came just before" with scenarios {
  cues = "0s ann/1 add 1 tea; 20m split a1; 29m59s500ms ann/1 view"
  stdout = play(cues, "--racks 2 --per-rack 1")
  expect stdout.contains(" from 30m00.079s, until the run ended\n")
}

test "a planned restart or retirement doesn't count an earlier period again" with scenarios {
  departure = each("restart b2", "retire b2", "restart rack b")
  trouble = "20m split a1 a2 b1; 20m1s ann/1 view; 55m heal"
  periods = one_copy(play("{two_teas}; {trouble}; 56m wait"))
  expect periods.starts_with("1 period, ")
  expect one_copy(play("{two_teas}; {trouble}; 56m {departure}")) == periods
}

test "a basket's periods with one copy never overlap" (shop: Shop, seed: Int) {
  set_time_limit(120s)
  var rng = random.stream(seed, 3)
  cluster = shop.cluster()
  var cues = lull.plan(cluster, seed).filter(planned => planned.action is not :heal)

  // These come as the copies that unanswered clicks kept are expiring, or afterwards.
  cues.push(cue(soon_after(33m, 2m, edit rng), :heal))
  for each_id in rng.sample(cluster.servers(), 2) {
    action: Action = if rng.chance(0.8) { :restart(:server(each_id)) } else { :crash(each_id) }
    cues.push(cue(soon_after(33m, 2m, edit rng), action))
  }

  expect_no_overlap(world.run(Setup { cluster, seed }, cues, (_, _) => {}))
}

test "a copy that an unfinished rescue replaced counts all along, if it's used again"
    with scenarios {
  expect play("{two_teas}; {unfinished_rescue}; 10m heal; 11m ann/1 view", "--rescue-after 5s")
    == """
           0.091s  a1 opens ann's session, with c2 as buddy
           0.132s  ann/1 add 2 tea: confirmed by a1+c2, basket: 2 tea
          10.000s  the network parts a1 from the other servers
          15.062s  the network parts c2 a2 from the other servers
          15.100s  c2 crashes
          15.100s  a2 crashes
          15.100s  the network parts a1 from the other servers
       10m00.000s  the network is whole
       10m01.235s  a1 keeps ann's session, with c1 as buddy
       11m00.000s  ann/1 view: its note is stale, and says a1+c2
       11m00.037s  ann/1 view: confirmed by a1+c1, basket: 2 tea

      Basket       ann, preserved: 2 tea

      Shop         6 servers on 3 racks, seed 1, 12m00.037s simulated
      Baskets      1 preserved (1 through a crash), 0 expired, 0 lost, 0 never confirmed
      Clicks       2 confirmed, 0 found the basket gone, 0 unanswered
      Stale notes  1 click carried one, 0 redirects sent
      New pairs    0 by promoting the backup, 1 otherwise
      Rescues      0
      One copy     1 period, 9m46.093s in all
                   ann on a1: 9m46.093s from 15.100s, until it had a new buddy
      Machines     2 crashes, 0 planned restarts
      Messages     14,620 sent, 4,737 lost, 0 duplicated, 0 delayed
      Rules        all held

      """
}

test "a replaced copy that's used again is the only one from the second crash, and not the first"
    with scenarios {
  stdout = play(
    "{two_teas}; 10s split a1; 15062ms split c2 a2; 15100ms crash c2; 15100ms split a1 a2; 20s crash a2; 10m heal",
    "--rescue-after 5s",
  )
  expect one_copy(stdout).starts_with("1 period, 9m41.")
  expect one_copy(stdout).ends_with(" from 20.000s, until it had a new buddy")
}

test "a replaced copy doesn't count if the run ends, or the basket is given up, before it's used"
    with scenarios {
  sequel = each("5m wait", "1m start c2; 1m start a2; 1m split b1; 2m heal; 3m ann/1 view")
  stdout = play("{two_teas}; {unfinished_rescue}; {sequel}", "--rescue-after 5s")
  expect stdout.contains("ann, lost: 2 tea\n")
  expect one_copy(stdout).starts_with("1 period, 0.000s in all\n")
}

test "a copy that a finished takeover replaced doesn't count" with scenarios {
  stdout = play(
    "{two_teas}; 10s split a1; 20s ann/1 view; 40s crash c2; 41s crash b1; 50s start c2; 50s start b1; 55s heal; 1m ann/1 view"
  )
  expect last_line_of_story(stdout).ends_with("the basket is gone")
  expect one_copy(stdout).ends_with("ann on b1: 1.000s from 40.000s, until it was lost")
}

test "a basket that's on its way to a new buddy when its last holder crashes isn't lost"
    with scenarios {
  stdout =
    play("{two_teas}; 10s crash c2; 10s retire c2; 10028ms crash a1; 20s start a1; 30s ann/1 view")
  expect last_line_of_story(stdout).ends_with(", basket: 2 tea")
  expect one_copy(stdout).starts_with("1 period, 11.")
  expect one_copy(stdout).ends_with(" from 10.000s, until it had a new buddy")
}

test "a period with one copy goes on while the basket is only in a message, and names who got it"
    with scenarios {
  cues = "{two_teas}; 10s crash c2; 10s retire c2; 10028ms crash a1; 20s start a1; 30s ann/1 view"
  expect play(cues) == """
         0.091s  a1 opens ann's session, with c2 as buddy
         0.132s  ann/1 add 2 tea: confirmed by a1+c2, basket: 2 tea
        10.000s  c2 crashes
        10.000s  c2 is retired
        10.028s  a1 crashes
        20.000s  a1 is up, with no baskets
        21.137s  b2 takes over ann's session, with a2 as buddy
        30.000s  ann/1 view: its note is stale, and says a1+c2
        30.016s  a1 redirects ann/1 to b2+a2
        30.086s  ann/1 view: confirmed by b2+a2, basket: 2 tea

    Basket       ann, preserved: 2 tea

    Shop         6 servers on 3 racks, seed 1, 1m30.086s simulated
    Baskets      1 preserved (1 through a crash), 0 expired, 0 lost, 0 never confirmed
    Clicks       2 confirmed, 0 found the basket gone, 0 unanswered
    Stale notes  1 click carried one, 1 redirect sent
    New pairs    0 by promoting the backup, 1 otherwise
    Rescues      0
    One copy     1 period, 11.107s in all
                 ann on b2: 11.107s from 10.000s, until it had a new buddy
    Machines     2 crashes, 0 planned restarts, retired: c2
    Messages     1,924 sent, 0 lost, 0 duplicated, 0 delayed
    Rules        all held

    """
}

test "a basket that lasts is never said to be lost, and its time on one server is counted" (
  seed: Int,
) {
  set_time_limit(120s)
  trouble = broken_takeovers(seed)
  midway = run_plan(trouble, seed: seed)
  expect midway.now < 2m
  starts = three_by_two.servers().map(each_id => cue(2m + 10s, :start(each_id)))
  finished = run_plan(trouble + [cue(2m, :heal)] + starts, seed: seed)
  expect_no_overlap(finished)
  for session, watch in finished.observer.watches {
    if watch.fate(finished.now) != :preserved { continue }
    periods = finished.observer.exposures.periods.filter(exposure => exposure.visit == session)
    expect periods.all(period => period.ending != :lost)

    // However the copy was judged then, it must be the one that the basket came through on.
    if holders_of(midway, session) is [only] {
      expect periods.any(period => period.holder == only and period.from <= midway.now < period.to)
    }
  }
}

test "at the end of a run, the fates and the lone copies agree with what the servers keep" (
  shop: Shop,
  heals: Bool,
  seed: Int,
) {
  set_time_limit(120s)
  cues = lull.plan(shop.cluster(), seed).filter(planned => heals or planned.action is not :heal)
  finished = world.run(Setup { cluster: shop.cluster(), seed }, cues, (_, _) => {})
  for session, watch in finished.observer.watches {
    keepers = keepers_of(finished, session)
    expect (watch.fate(finished.now) == :preserved) == not keepers.is_empty()
    lone = finished.observer.exposures.periods.filter_map(exposure => {
      if exposure.visit == session and exposure.ending == :ongoing { exposure.holder } else { none }
    })

    expect lone == if keepers.size == 1 { keepers } else { [] }
  }
}
