// Far more trouble than `run` makes: a few sessions, tabs that race, and servers that are back
// within milliseconds, while their old messages are still on the way.
import random
import ./cluster { Cluster }
import ./lull { Shop }
import ./network { Faults }
import ./plan { Action, Cue, Setup }
import ./tab { Click }
import ./world

type Racks = Int where 2 <= it <= 3
type PerRack = u8 where 1 <= it <= 2
type Chance = Int where 0 <= it <= 20

const shoppers = 12
const storm_length = 40s
const calm = 3m

fn storm(cluster: Cluster, seed: Int) -> List<Cue> {
  var rng = random.new(seed), cues = List<Cue>(), at = 0s
  servers = cluster.servers()
  crash_odds = rng.between(20, 200)
  while at < storm_length {
    at += Duration.from_ms(rng.below(100))
    victim = servers[rng.below(servers.size)]
    if rng.below(crash_odds) == 0 {
      cues.push(Cue { at, action: :crash(victim) })
      cues.push(Cue { at: at + Duration.from_ms(rng.below(300)), action: :start(victim) })
    }

    // Shoppers come in turn, so that there's a fresh basket at stake after one is lost.
    shopper = "s{at / (storm_length / shoppers) + rng.below(2)}"
    click: Click = if rng.chance(0.7) { :change(:add("tea", 1)) } else { :resend }
    action: Action = match rng.below(200) {
      0 => :restart(victim)
      1..=3 => :split(rng.sample(servers, rng.between(1, servers.size / 2)))
      4..=9 => :heal
      10..=99 => :wait
      else => :click(shopper, rng.below(6), click)
    }

    cues.push(Cue { at, action })
  }

  cues + [Cue { at, action: :heal }, Cue { at: at + calm, action: :wait }]
}

test "the rules hold in a storm, and the shop recovers after it" (
  racks: Racks,
  per_rack: PerRack,
  loss: Chance,
  delay: Chance,
  seed: Int,
) {
  set_time_limit(120s)
  cluster = Cluster { racks, per_rack }
  setup = Setup { cluster, faults: Faults { loss, duplicate: 20, delay }, seed }
  finished = world.run(setup, storm(cluster, seed), (_, _) => {})
  expect finished.audit.violations == []
  expect finished.tally.confirmed > 0
  expect finished.audit.exposures.all(exposure => exposure.ending != :ongoing)

  // Two servers have nowhere to move a session to.
  expect finished.planned.is_empty() or cluster.size() == 2
}

test "the rules hold and the shop recovers while sessions expire" (
  shop: Shop,
  loss: Chance,
  seed: Int,
) {
  set_time_limit(120s)
  setup = Setup { cluster: shop.cluster(), faults: Faults { loss }, seed }
  finished = world.run(setup, lull.plan(setup.cluster, seed), (_, _) => {})
  expect finished.audit.violations == []
  expect finished.audit.exposures.all(exposure => exposure.ending != :ongoing)
  expect finished.planned.is_empty() or shop == :pair
}
