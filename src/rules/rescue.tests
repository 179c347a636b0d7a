// Rule 8: with `--rescue-after`, a buddy takes over from a silent primary without waiting for a
// click, so that a lone crash is soon repaired.
import random
import server/scenarios
import ../main { play, two_teas }
import ../peers { Heartbeat }
import ../plan { Cue, Setup }
import ../server { has_won }
import ../session { Time }
import ../testing/bench { Bench, is_canvass, is_record, is_store, with_one_tea }
import ../testing/cues { adds, cue, cues_of, misdeed, soon_after }
import ../testing/runs { Run }
import ../testing/samples { id, note_of, three_by_two, visit }
import ../testing/trouble { larger_shops }
import ../world

type RescueSeconds = Int where 5 <= it <= 12

test "a buddy rescues a session once its primary has gone unheard for long enough" {
  var (bench, _) = with_one_tea(rescue_after: 10s)
  expires = bench.expiry_on("b1")
  bench.wait(200ms)  // Everyone's heartbeat goes now.
  bench.cut_off.add(id("a1"))
  bench.wait(9800ms)
  expect bench.rescuers == []
  bench.wait(200ms)
  expect bench.rescuers == [id("b1")] and bench.holders() == "a1 a2 b1"
  expect bench.expiry_on("a2") == expires
  bench.wait(1m)
  expect bench.rescuers == [id("b1")]
}

test "a buddy doesn't count the silence from before its pair began" {
  var bench = Bench.new(rescue_after: 5s)
  bench.cut_off.add(id("a1"))
  bench.wait(1m)
  bench.cut_off.clear()
  for other in ["a2", "b1", "b2", "c1", "c2"] {
    heartbeat = Heartbeat { boot: 1, is_leaving: false, sent: bench.now }
    bench.servers[id("a1")].on_message(id(other), :heartbeat(heartbeat), bench.now)
  }

  expect bench.click("a1", 1, :add("tea", 1), none) == "1 tea on a1+b1"
  bench.cut_off.add(id("a1"))
  bench.wait(4800ms)
  expect bench.rescuers == []
  bench.wait(1s)
  expect bench.rescuers == [id("b1")]
}

test "a rescue waits for a majority, and keeps trying if it's broken off at any stage" {
  var (bench, note) = with_one_tea(rescue_after: 5s)
  bench.cut_off = Set.of([id("a1"), id("c1"), id("c2")])
  bench.wait(20s)
  expect bench.servers[id("b1")].slots[visit].promised == note.term()
  bench.cut_off = Set.of([id("a1")])
  bench.is_slow = each(is_canvass, is_store, is_record)
  bench.wait(10s)
  expect bench.rescuers == []
  bench.release(0)
  bench.cut_off.add(id("a1"))
  bench.wait(3s)
  expect bench.rescuers == [id("b1")]
  expect bench.click("b1", 2, none, note) == "1 tea on b1+a2"
}

test "a lone crash leaves no basket with one copy for 5 seconds longer than a rescue waits" (
  seconds: RescueSeconds,
  seed: Int,
) {
  var rng = random.stream(seed, 3), cues = List<Cue>()
  cluster = larger_shops[rng.below(larger_shops.size)]
  [victim, other] = rng.sample(cluster.servers(), 2) else panic("two were asked for")
  (rescue_after, crash_at) = (1s * seconds, soon_after(20s, 1s, edit rng))
  cues.push(Cue { at: crash_at, action: :crash(victim) })

  // The crash finds some sessions idle, and others in the middle of opening or of a change.
  for number in 0..30 {
    for start in [0s, crash_at - 200ms].filter(_ => rng.chance(0.7)) {
      at = soon_after(start, 200ms, edit rng)
      cues.push(adds(at, "s{number}"))
    }
  }

  if rng.chance(0.5) {
    at = soon_after(crash_at, rescue_after + 2s, edit rng)
    cues.push(Cue { at, action: :start(victim) })
  }

  // Six servers have a majority even while another is moving its sessions off and going down.
  if cluster.size() == 6 {
    at = soon_after(crash_at - 2s, 4s, edit rng)
    cues.push(Cue {
      at,
      action: if rng.chance(0.5) { :restart(:server(other)) } else { :retire(other) },
    })
  }

  finished = world.run(Setup { cluster, seed, rescue_after }, cues, (_, _) => {})
  expect finished.observer.audit.violations == []
  expect finished.observer.exposures.periods.all(exposure => {
    exposure.ending == :repaired and exposure.to - exposure.from <= rescue_after + 5s
  })
}

test "without --rescue-after, an idle basket is lost to a second crash" with scenarios {
  expect play("{two_teas}; 10s crash a1; 1m crash c2; 2m start c2; 3m ann/1 view") == """
         0.091s  a1 opens ann's session, with c2 as buddy
         0.132s  ann/1 add 2 tea: confirmed by a1+c2, basket: 2 tea
        10.000s  a1 crashes
      1m00.000s  c2 crashes
      2m00.000s  c2 is up, with no baskets
      3m30.477s  ann/1 view: no answer, so the tab gives up

    Basket       ann, lost: 2 tea

    Shop         6 servers on 3 racks, seed 1, 4m30.477s simulated
    Baskets      0 preserved (0 through a crash), 0 expired, 1 lost, 0 never confirmed
    Clicks       1 confirmed, 0 found the basket gone, 1 unanswered
    Stale notes  0 clicks carried one, 0 redirects sent
    New pairs    0 by promoting the backup, 0 otherwise
    One copy     1 period, 50.000s in all
                 ann on c2: 50.000s from 10.000s, until it was lost
    Machines     2 crashes, 0 planned restarts
    Messages     6,777 sent, 0 lost, 0 duplicated, 0 delayed
    Rules        all held

    """
}

test "with --rescue-after, an idle basket is rescued before a second crash" with scenarios {
  stdout =
    play("{two_teas}; 10s crash a1; 1m crash c2; 2m start c2; 3m ann/1 view", "--rescue-after 10s")
  expect stdout.contains("   20.106s  c2 rescues ann's session, with a2 as buddy\n")
  expect stdout.contains("ann/1 view: confirmed by a2+c1, basket: 2 tea\n")

  // c2 is the primary by the time it crashes, so that calls for a second rescue.
  expect stdout.contains(" 1m09.160s  a2 rescues ann's session, with c1 as buddy\n")
  expect stdout.contains("New pairs    2 by promoting the backup, 0 otherwise\nRescues      2\n")
}

test "a primary that was only cut off confirms nothing after the rescue" {
  var (bench, note) = with_one_tea(rescue_after: 5s)
  bench.cut_off.add(id("a1"))
  bench.wait(6s)
  bench.release(0)
  expect bench.click("a1", 2, :add("jam", 1), note) == "moved to b1+a2"
}

test "a basket doesn't fork when it's rescued from a primary that was only cut off" with scenarios {
  stdout = play(
    "{two_teas}; 10s split a1; 30s ann/1 add 1 jam; 1m heal; 2m ann/1 resend",
    "--rescue-after 5s",
  )
  expect stdout.contains("   15.095s  c2 rescues ann's session, with a2 as buddy\n")
  expect stdout.contains("ann, preserved: 2 tea, 1 jam\n")
}

test "a takeover for a click, or after a known reboot, is no rescue" {
  var (bench, note) = with_one_tea(rescue_after: 5s)
  if each(true, false) {
    bench.reboot("a1")
    bench.wait(2s)
  } else {
    bench.cut_off.add(id("a1"))
    bench.wait(5s)  // A rescue is due, and would start at the next tick.
    expect bench.click("b1", 2, none, note) == "1 tea on b1+a2"
  }

  expect has_won(bench.servers[id("b1")]) and bench.rescuers == []
}

test "a primary that's back before the rescue is due is replaced by a promotion" with scenarios {
  expect play("{two_teas}; 10s crash a1; 20s start a1; 1m ann/1 view", "--rescue-after 30s") == """
         0.091s  a1 opens ann's session, with c2 as buddy
         0.132s  ann/1 add 2 tea: confirmed by a1+c2, basket: 2 tea
        10.000s  a1 crashes
        20.000s  a1 is up, with no baskets
        21.087s  c2 is promoted for ann's session, with b2 as buddy
      1m00.000s  ann/1 view: its note is stale, and says a1+c2
      1m00.011s  a1 redirects ann/1 to c2+b2
      1m00.052s  ann/1 view: confirmed by c2+b2, basket: 2 tea

    Basket       ann, preserved: 2 tea

    Shop         6 servers on 3 racks, seed 1, 2m00.052s simulated
    Baskets      1 preserved (1 through a crash), 0 expired, 0 lost, 0 never confirmed
    Clicks       2 confirmed, 0 found the basket gone, 0 unanswered
    Stale notes  1 click carried one, 1 redirect sent
    New pairs    1 by promoting the backup, 0 otherwise
    Rescues      0
    One copy     1 period, 11.064s in all
                 ann on c2: 11.064s from 10.000s, until it had a new buddy
    Machines     1 crash, 0 planned restarts
    Messages     3,609 sent, 0 lost, 0 duplicated, 0 delayed
    Rules        all held

    """
}

test "a click before the rescue is due promotes the backup, and is no rescue" with scenarios {
  expect play("{two_teas}; 10s crash a1; 12s ann/1 add 1 jam", "--rescue-after 10s") == """
         0.091s  a1 opens ann's session, with c2 as buddy
         0.132s  ann/1 add 2 tea: confirmed by a1+c2, basket: 2 tea
        10.000s  a1 crashes
        14.066s  c2 is promoted for ann's session, with a2 as buddy
        14.091s  ann/1 add 1 jam: confirmed by c2+a2, basket: 2 tea, 1 jam

    Basket       ann, preserved: 2 tea, 1 jam

    Shop         6 servers on 3 racks, seed 1, 1m14.091s simulated
    Baskets      1 preserved (1 through a crash), 0 expired, 0 lost, 0 never confirmed
    Clicks       2 confirmed, 0 found the basket gone, 0 unanswered
    Stale notes  0 clicks carried one, 0 redirects sent
    New pairs    1 by promoting the backup, 0 otherwise
    Rescues      0
    One copy     1 period, 4.040s in all
                 ann on c2: 4.040s from 10.000s, until it had a new buddy
    Machines     1 crash, 0 planned restarts
    Messages     1,969 sent, 0 lost, 0 duplicated, 0 delayed
    Rules        all held

    """
}

test "a takeover by a buddy that had been replaced isn't counted as a rescue" {
  // The session's pair is a1+c2, from just after 0s.
  (rescued_pair_began, deed, pairs): (Time, Str, List<Int>) =
    each((0s, " takes over ", [0, 1]), (5s, " rescues ", [1, 0]))
  rescued = note_of(rescued_pair_began, "a1", "b1").term()
  settled = misdeed("b1", :settled(visit, :paired(note_of(9s, "b1", "c1")), rescued))
  cues = cues_of("0s ann/1 view") + [cue(9s, settled)]
  run = Run.new(Setup { cluster: three_by_two, rescue_after: 5s }, cues)
  expect run.times(deed) == [9s]
  expect run.numbers("New pairs") == pairs and run.numbers("Rescues") == pairs[..1]
}

test "a session that expires before its rescue is due isn't rescued" with scenarios {
  expect play("{two_teas}; 29m crash a1; 35m wait", "--rescue-after 2m") == """
         0.091s  a1 opens ann's session, with c2 as buddy
         0.132s  ann/1 add 2 tea: confirmed by a1+c2, basket: 2 tea
     29m00.000s  a1 crashes

    Basket       ann, expired: 2 tea

    Shop         6 servers on 3 racks, seed 1, 36m00.000s simulated
    Baskets      0 preserved (0 through a crash), 1 expired, 0 lost, 0 never confirmed
    Clicks       1 confirmed, 0 found the basket gone, 0 unanswered
    Stale notes  0 clicks carried one, 0 redirects sent
    New pairs    0 by promoting the backup, 0 otherwise
    Rescues      0
    One copy     1 period, 1m00.091s in all
                 ann on c2: 1m00.091s from 29m00.000s, until it expired
    Machines     1 crash, 0 planned restarts
    Messages     62,726 sent, 0 lost, 0 duplicated, 0 delayed
    Rules        all held

    """
}

test "a rescue doesn't prolong a session" with scenarios {
  stdout = play("{two_teas}; 20m crash a1; 31m wait", "--rescue-after 10s")
  expect stdout.contains("Rescues      1\n") and stdout.contains("ann, expired: 2 tea\n")
}

test "a rescued session still expires 30 minutes after its last click" with scenarios {
  cues = "{two_teas}; 20m crash a1; 25m start a1; 31m ann/1 view"
  expect play(cues, "--rescue-after 10s") == """
         0.091s  a1 opens ann's session, with c2 as buddy
         0.132s  ann/1 add 2 tea: confirmed by a1+c2, basket: 2 tea
     20m00.000s  a1 crashes
     20m10.107s  c2 rescues ann's session, with b2 as buddy
     25m00.000s  a1 is up, with no baskets
     31m00.000s  ann/1 view: its note is stale, and says a1+c2
     31m00.456s  c2 redirects ann/1 to c2+b2
     31m00.571s  ann/1 view: the basket is gone

    Basket       ann, expired: 2 tea

    Shop         6 servers on 3 racks, seed 1, 32m00.571s simulated
    Baskets      0 preserved (0 through a crash), 1 expired, 0 lost, 0 never confirmed
    Clicks       1 confirmed, 1 found the basket gone, 0 unanswered
    Stale notes  1 click carried one, 1 redirect sent
    New pairs    1 by promoting the backup, 0 otherwise
    Rescues      1
    One copy     1 period, 10.058s in all
                 ann on c2: 10.058s from 20m00.000s, until it had a new buddy
    Machines     1 crash, 0 planned restarts
    Messages     56,204 sent, 0 lost, 0 duplicated, 0 delayed
    Rules        all held

    """
}
