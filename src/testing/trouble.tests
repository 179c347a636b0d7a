// Generated trouble, far more than `run` makes, and what has to hold after it.
import random
import ../cluster { Cluster }
import ../plan { Action, Cue, Setup }
import ../session { Time }
import ../tab { Click }
import ../world
import ./cues { soon_after }

pub type Chance = Int where 0 <= it <= 20

const shoppers = 12
pub const storm_length = 40s
const calm = 3m

// Each of these can lose a server and still have a majority.
pub const larger_shops = [
  Cluster { racks: 3, per_rack: 1 },
  Cluster { racks: 2, per_rack: 2 },
  Cluster { racks: 3, per_rack: 2 },
]

// A few sessions, tabs that race, and servers that are back within milliseconds, while their old
// messages are still on the way.
pub fn storm(cluster: Cluster, seed: Int) -> List<Cue> {
  var rng = random.new(seed), cues = List<Cue>(), at = 0s
  servers = cluster.servers()
  crash_odds = rng.between(20, 200)
  while at < storm_length {
    at += Duration.from_ms(rng.below(100))
    victim = servers[rng.below(servers.size)]
    if rng.below(crash_odds) == 0 {
      cues.push(Cue { at, action: :crash(victim) })
      cues.push(Cue { at: at + Duration.from_ms(rng.below(300)), action: :start(victim) })
    }

    // Shoppers come in turn, so that there's a fresh basket at stake after one is lost.
    shopper = "s{at / (storm_length / shoppers) + rng.below(2)}"
    click: Click = if rng.chance(0.7) { :change(:add("tea", 1)) } else { :resend }
    action: Action = match rng.below(200) {
      0 => :restart(:server(victim))
      1..=3 => :split(rng.sample(servers, rng.between(1, servers.size / 2)))
      4..=9 => :heal
      10..=99 => :wait
      else => :click(shopper, rng.below(6), click)
    }

    cues.push(Cue { at, action })
  }

  cues + [Cue { at, action: :heal }, Cue { at: at + calm, action: :wait }]
}

// Retires as many servers as may be, within `span` of `start`. Half of them crash shortly before.
pub fn retirements(
  cluster: Cluster,
  start: Time,
  span: Duration,
  edit rng: random.Rng,
) -> List<Cue> {
  var cues = List<Cue>()
  for id in rng.sample(cluster.servers(), (cluster.size() - 1) / 2) {
    at = soon_after(start, span, edit rng)
    if rng.chance(0.5) { cues.push(Cue { at, action: :crash(id) }) }
    cues.push(Cue { at: soon_after(at, 50ms, edit rng), action: :retire(id) })
  }

  cues
}

// Makes each planned restart one of its server's whole rack.
pub fn by_rack(cues: [Cue]) -> List<Cue> {
  cues.map(cue => if cue.action is :restart(:server(id)) {
    Cue { at: cue.at, action: :restart(:rack(id.rack)) }
  } else {
    cue
  })
}

// Runs the plan, and checks what has to hold whatever rescues and retirements are in it.
pub fn check_recovery(setup: Setup, cues: [Cue]) {
  var retired = List<Text>()
  finished = world.run(setup, cues, (_, line) => {
    for name in retired {
      expect not line.starts_with("{name} ") and not line.ends_with("with {name} as buddy")
    }

    if line.strip_suffix(" is retired") is some(name) { retired.push(name) }
  })

  expect finished.observer.audit.violations == []
  expect finished.observer.exposures.periods.all(exposure => exposure.ending != :ongoing)

  // The queue is held up only by servers whose sessions have no two other racks to go to.
  if finished.planned.first() is some(stuck) {
    others =
      setup.cluster.servers().filter(id => not stuck.group.has(id) and not finished.retired.has(id))
    expect others.all(id => id.rack == others[0].rack) and not stuck.is_retirement
  }
}
