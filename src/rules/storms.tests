// All the rules at once, in storms of quick reboots, splits and racing tabs.
import random
import ../cluster { Cluster }
import ../network { Faults }
import ../plan { Setup }
import ../testing/trouble { Chance, check_recovery, larger_shops, retirements, storm, storm_length }
import ../world

type Racks = Int where 2 <= it <= 3
type PerRack = u8 where 1 <= it <= 2

test "the rules hold in a storm, and the shop recovers after it" (
  racks: Racks,
  per_rack: PerRack,
  loss: Chance,
  delay: Chance,
  seed: Int,
) {
  set_time_limit(120s)
  cluster = Cluster { racks, per_rack }
  setup = Setup { cluster, faults: Faults { loss, duplicate: 20, delay }, seed }
  finished = world.run(setup, storm(cluster, seed), (_, _) => {})
  expect finished.observer.audit.violations == []
  expect finished.tally.confirmed > 0
  expect finished.observer.exposures.periods.all(exposure => exposure.ending != :ongoing)

  // Two servers have nowhere to move a session to.
  expect finished.planned.is_empty() or cluster.size() == 2
}

test "the rules hold through rescues and retirements in a storm" (
  rescues: Bool,
  loss: Chance,
  delay: Chance,
  seed: Int,
) {
  set_time_limit(120s)
  var rng = random.stream(seed, 3)
  cluster = larger_shops[rng.below(larger_shops.size)]
  faults = Faults { loss, duplicate: 20, delay }
  setup = Setup { cluster, faults, seed, rescue_after: if rescues { 5s } else { none } }
  check_recovery(setup, storm(cluster, seed) + retirements(cluster, 0s, storm_length, edit rng))
}
