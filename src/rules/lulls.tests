// All the rules at once, when trouble is followed by a lull in which sessions start to expire.
import random
import ../network { Faults }
import ../plan { Setup }
import ../testing/lull { Shop }
import ../testing/samples { three_by_two }
import ../testing/trouble { Chance, by_rack, check_recovery, larger_shops, retirements }
import ../world

test "the rules hold and the shop recovers while sessions expire" (
  shop: Shop,
  loss: Chance,
  seed: Int,
) {
  set_time_limit(120s)
  setup = Setup { cluster: shop.cluster(), faults: Faults { loss }, seed }
  finished = world.run(setup, lull.plan(setup.cluster, seed), (_, _) => {})
  expect finished.observer.audit.violations == []
  expect finished.observer.exposures.periods.all(exposure => exposure.ending != :ongoing)
  expect finished.planned.is_empty() or shop == :pair
}

test "the rules hold through rescues and retirements while sessions expire" (
  loss: Chance,
  seed: Int,
) {
  set_time_limit(120s)
  var rng = random.stream(seed, 3)
  cluster = larger_shops[rng.below(2)]
  setup = Setup { cluster, faults: Faults { loss }, seed, rescue_after: 5s }
  check_recovery(setup, lull.plan(cluster, seed) + retirements(cluster, 30m, 30s, edit rng))
}

test "the rules hold when a rack restarts while sessions expire" (loss: Chance, seed: Int) {
  set_time_limit(120s)
  setup = Setup { cluster: three_by_two, faults: Faults { loss }, seed }
  check_recovery(setup, by_rack(lull.plan(three_by_two, seed)))
}
