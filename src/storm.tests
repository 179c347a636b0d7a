// Far more trouble than `run` makes: a few sessions, tabs that race, and servers that are back
// within milliseconds, while their old messages are still on the way.
import random
import ./cluster { Cluster }
import ./network { Faults }
import ./plan { Cue, Setup }
import ./testing/cues { adds, soon_after }
import ./testing/lull { Shop }
import ./testing/samples { three_by_two }
import ./testing/trouble {
  Chance, by_rack, check_recovery, larger_shops, retirements, storm, storm_length,
}
import ./world

type Racks = Int where 2 <= it <= 3
type PerRack = u8 where 1 <= it <= 2

test "the rules hold in a storm, and the shop recovers after it" (
  racks: Racks,
  per_rack: PerRack,
  loss: Chance,
  delay: Chance,
  seed: Int,
) {
  set_time_limit(120s)
  cluster = Cluster { racks, per_rack }
  setup = Setup { cluster, faults: Faults { loss, duplicate: 20, delay }, seed }
  finished = world.run(setup, storm(cluster, seed), (_, _) => {})
  expect finished.observer.audit.violations == []
  expect finished.tally.confirmed > 0
  expect finished.observer.exposures.periods.all(exposure => exposure.ending != :ongoing)

  // Two servers have nowhere to move a session to.
  expect finished.planned.is_empty() or cluster.size() == 2
}

test "the rules hold and the shop recovers while sessions expire" (
  shop: Shop,
  loss: Chance,
  seed: Int,
) {
  set_time_limit(120s)
  setup = Setup { cluster: shop.cluster(), faults: Faults { loss }, seed }
  finished = world.run(setup, lull.plan(setup.cluster, seed), (_, _) => {})
  expect finished.observer.audit.violations == []
  expect finished.observer.exposures.periods.all(exposure => exposure.ending != :ongoing)
  expect finished.planned.is_empty() or shop == :pair
}

test "the rules hold through rescues and retirements in a storm" (
  rescues: Bool,
  loss: Chance,
  delay: Chance,
  seed: Int,
) {
  set_time_limit(120s)
  var rng = random.stream(seed, 3)
  cluster = larger_shops[rng.below(larger_shops.size)]
  faults = Faults { loss, duplicate: 20, delay }
  setup = Setup { cluster, faults, seed, rescue_after: if rescues { 5s } else { none } }
  check_recovery(setup, storm(cluster, seed) + retirements(cluster, 0s, storm_length, edit rng))
}

test "they hold through rescues and retirements while sessions expire" (loss: Chance, seed: Int) {
  set_time_limit(120s)
  var rng = random.stream(seed, 3)
  cluster = larger_shops[rng.below(2)]
  setup = Setup { cluster, faults: Faults { loss }, seed, rescue_after: 5s }
  check_recovery(setup, lull.plan(cluster, seed) + retirements(cluster, 30m, 30s, edit rng))
}

test "they hold when a rack restarts while sessions expire" (loss: Chance, seed: Int) {
  set_time_limit(120s)
  setup = Setup { cluster: three_by_two, faults: Faults { loss }, seed }
  check_recovery(setup, by_rack(lull.plan(three_by_two, seed)))
}

// Each shopper's second click comes amid splits that are short enough to break takeovers off, or
// after them. The last split is healed just before the basket would expire by that click.
test "splits never expire a basket within 30 minutes of a click, answered or not" (
  rescues: Bool,
  seed: Int,
) {
  set_time_limit(120s)
  shoppers = 12
  var rng = random.stream(seed, 3), cues = List<Cue>()
  cluster = larger_shops[rng.below(larger_shops.size)]
  servers = cluster.servers()
  trouble = soon_after(1m, 27m, edit rng)
  for _ in 0..rng.between(1, 4) {
    side = rng.sample(servers, servers.size / 2)
    cues.push(Cue { at: soon_after(trouble, 6s, edit rng), action: :split(side) })
  }

  if rng.chance(0.3) {
    cues.push(Cue {
      at: trouble - 200ms,
      action: :restart(:server(servers[rng.below(servers.size)])),
    })
  }

  for number in 0..shoppers {
    name = "s{number}"
    at = soon_after(trouble, 12s, edit rng)
    cues.push(adds(0s, name))
    cues.push(Cue { at, action: :click(name, 1, :view) })
    cues.push(Cue { at: at + 29m + 55s, action: :click(name, 1, :view) })
  }

  cues.push(Cue { at: trouble + 29m + 30s, action: :heal })
  var shown = 0
  setup = Setup { cluster, seed, rescue_after: if rescues { 5s } else { none } }
  finished = world.run(setup, cues, (at, line) => {
    if at > trouble + 29m and line.ends_with(", basket: 1 tea") { shown += 1 }
  })

  expect shown == shoppers and finished.observer.audit.violations == []
}
