// Rule 5: a basket lasts unless both its servers crash, since a new pair is chosen when one fails.
import server/scenarios
import ../main { play, two_teas }
import ../network { Faults }
import ../plan { Cue, Setup }
import ../random_plan { Workload, quiet }
import ../testing/bench { is_store, is_stored, with_missed_store, with_one_tea }
import ../testing/cues { adds, cue }
import ../testing/runs { first_basket, run_plan }
import ../testing/samples { id, three_by_two, visit }
import ../world { World }

fn on_a_bad_network(workload: Workload, seed: Int) -> World {
  cues = random_plan.make(Setup { cluster: three_by_two, seed }, workload)
  run_plan(cues, Faults { loss: 10, duplicate: 10, delay: 10 }, seed)
}

test "a server that the note doesn't name can fetch the basket" {
  var (bench, note) = with_one_tea()
  expect bench.click("c1", 2, none, note) == "1 tea on c1+a1"
  expect bench.holders() == "a1 c1"
}

test "when either holder comes back empty, the other finds a buddy unasked" {
  var (bench, _) = with_one_tea()
  bench.reboot(each("a1", "b1"))
  bench.wait(2s)
  expect bench.holders() == "a1 b1"
}

test "an idle session's silent buddy is replaced, but its silent primary isn't" {
  var (bench, _) = with_one_tea()
  (silent, holders) = each(("b1", "a1 b1 b2"), ("a1", "a1 b1"))
  bench.cut_off.add(id(silent))
  bench.wait(10s)
  expect bench.holders() == holders
}

test "a buddy that missed a store is given the basket again unasked, once" {
  var bench = with_missed_store()
  bench.release(0)
  bench.wait(3s)
  repaired = copy bench.servers[id("a1")].slots[visit]
  bench.wait(11m)
  expect bench.holders() == "a1 b1" and bench.servers[id("a1")].slots[visit] == repaired
  bench.reboot("a1")
  expect bench.click("b1", 3, none, repaired.replica?.note) == "1 tea on b1+a1"
}

test "a takeover that was broken off is tried again unasked" {
  var (bench, note) = with_one_tea()
  bench.reboot("a1")
  bench.is_slow = is_store
  expect bench.click("b1", 2, none, note) == ""
  bench.wait(3s)
  bench.release(0)
  bench.wait(3s)
  expect bench.holders() == "a1 b1"
}

test "the old pair keeps its copies if the new buddy is known to have rebooted since it answered" {
  var (bench, note) = with_one_tea()
  bench.is_slow = is_stored
  expect bench.click("c1", 2, none, note) == "" and bench.holders() == "a1 b1 c1"
  bench.reboot("a1")
  bench.wait(200ms)
  bench.release(1)
  expect bench.holders() == "b1 c1"
}

test "a pair goes on serving without a majority" {
  var (bench, note) = with_one_tea()
  bench.cut_off = Set.of([id("a2"), id("b2"), id("c1"), id("c2")])
  bench.wait(10s)
  expect bench.click("b1", 2, :add("jam", 1), note) == "elsewhere"
  expect bench.click("a1", 2, :add("jam", 1), note) == "1 tea, 1 jam on a1+b1"
}

test "a young pair goes on serving through splits that break no takeover off" with scenarios {
  cues = "{two_teas}; 10s split a1 a2 b1; 15s split a1 c2 b1; 5m ann/1 view; 20m ann/1 view; 35m heal; 36m ann/1 view"
  expect play(cues) == """
         0.091s  a1 opens ann's session, with c2 as buddy
         0.132s  ann/1 add 2 tea: confirmed by a1+c2, basket: 2 tea
        10.000s  the network parts a1 a2 b1 from the other servers
        15.000s  the network parts a1 c2 b1 from the other servers
      5m00.047s  ann/1 view: confirmed by a1+c2, basket: 2 tea
     20m00.056s  ann/1 view: confirmed by a1+c2, basket: 2 tea
     35m00.000s  the network is whole
     36m00.085s  a1 keeps ann's session, with b1 as buddy
     36m00.129s  ann/1 view: confirmed by a1+b1, basket: 2 tea

    Basket       ann, preserved: 2 tea

    Shop         6 servers on 3 racks, seed 1, 37m00.129s simulated
    Baskets      1 preserved (0 through a crash), 0 expired, 0 lost, 0 never confirmed
    Clicks       4 confirmed, 0 found the basket gone, 0 unanswered
    Stale notes  0 clicks carried one, 0 redirects sent
    New pairs    0 by promoting the backup, 1 otherwise
    One copy     never
    Machines     0 crashes, 0 planned restarts
    Messages     66,680 sent, 37,620 lost, 0 duplicated, 0 delayed
    Rules        all held

    """
}

test "a basket survives each server's crash in turn" (seed: Int) {
  var cues: List<Cue> = [adds(0s, "ann")]
  for turn, victim in three_by_two.servers() {
    at = 20s * (turn + 1)
    cues += [cue(at, :crash(victim)), adds(at + 1s, "ann"), cue(at + 10s, :start(victim))]
  }

  finished = run_plan(cues, seed: seed)
  expect first_basket(finished) == (:preserved, "7 tea") and finished.tally.confirmed == 7
  expect finished.observer.exposures.periods.size >= 2
  expect finished.observer.exposures.periods.all(exposure => exposure.ending == :repaired)
}

test "without a crash, no basket is ever down to one copy" (seed: Int) {
  finished = on_a_bad_network(Workload { ..quiet, splits: 5, restarts: 3 }, seed)
  expect finished.observer.exposures.periods == [] and finished.tally.told_gone == 0
  expect finished.tally.confirmed > 0
}

test "a rack's outage loses no basket" (seed: Int) {
  finished = on_a_bad_network(Workload { ..quiet, rack_outages: 1, splits: 2 }, seed)
  expect finished.observer.watches.all((_, watch) => watch.fate(finished.now) != :lost)
}
