import ./network { Faults }
import ./samples { three_by_two }
import ./world

const quiet = Workload {
  shoppers: 10,
  duration: 2m,
  crashes: 0,
  rack_outages: 0,
  splits: 0,
  restarts: 0,
}

fn run(workload: Workload, seed: Int) -> world.World {
  setup = Setup {
    cluster: three_by_two,
    faults: Faults { loss: 10, duplicate: 10, delay: 10 },
    seed,
  }

  finished = world.run(setup, make(setup, workload), (_, _) => {})
  expect finished.audit.violations == []
  finished
}

test "a plan has what was asked for, and every server that crashes starts again" (seed: Int) {
  cues = make(Setup { cluster: three_by_two, seed }, Workload { shoppers: 5 })
  expect cues.count(cue => cue.action is :crash(_)) == 12
  expect cues.count(cue => cue.action is :start(_)) == 12
  expect cues.count(cue => cue.action is :split(_)) == 3
  expect cues.count(cue => cue.action is :restart(_)) == 6
  shoppers = cues.filter_map(cue => if cue.action is :click(name, _, _) { name } else { none })
  expect Set.of(shoppers).size == 5
}

test "without a crash, no basket is ever down to one copy" (seed: Int) {
  finished = run(Workload { ..quiet, splits: 5, restarts: 3 }, seed)
  expect finished.audit.exposures == [] and finished.tally.told_gone == 0
  expect finished.tally.confirmed > 0
}

test "a rack's outage loses no basket" (seed: Int) {
  finished = run(Workload { ..quiet, rack_outages: 1, splits: 2 }, seed)
  expect finished.audit.watches.all((_, watch) => watch.fate(finished.now) != :lost)
}
