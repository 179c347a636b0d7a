// Far more trouble than `run` makes: a few sessions, tabs that race, and servers that are back
// within milliseconds, while their old messages are still on the way.
import random
import ./cluster { Cluster }
import ./network { Faults }
import ./plan { Action, Cue, Setup }
import ./session { Time }
import ./tab { Click }
import ./testing/cues { adds, soon_after }
import ./testing/lull { Shop }
import ./testing/samples { three_by_two }
import ./world

type Racks = Int where 2 <= it <= 3
type PerRack = u8 where 1 <= it <= 2
type Chance = Int where 0 <= it <= 20

const shoppers = 12
const storm_length = 40s
const calm = 3m

fn storm(cluster: Cluster, seed: Int) -> List<Cue> {
  var rng = random.new(seed), cues = List<Cue>(), at = 0s
  servers = cluster.servers()
  crash_odds = rng.between(20, 200)
  while at < storm_length {
    at += Duration.from_ms(rng.below(100))
    victim = servers[rng.below(servers.size)]
    if rng.below(crash_odds) == 0 {
      cues.push(Cue { at, action: :crash(victim) })
      cues.push(Cue { at: at + Duration.from_ms(rng.below(300)), action: :start(victim) })
    }

    // Shoppers come in turn, so that there's a fresh basket at stake after one is lost.
    shopper = "s{at / (storm_length / shoppers) + rng.below(2)}"
    click: Click = if rng.chance(0.7) { :change(:add("tea", 1)) } else { :resend }
    action: Action = match rng.below(200) {
      0 => :restart(:server(victim))
      1..=3 => :split(rng.sample(servers, rng.between(1, servers.size / 2)))
      4..=9 => :heal
      10..=99 => :wait
      else => :click(shopper, rng.below(6), click)
    }

    cues.push(Cue { at, action })
  }

  cues + [Cue { at, action: :heal }, Cue { at: at + calm, action: :wait }]
}

test "the rules hold in a storm, and the shop recovers after it" (
  racks: Racks,
  per_rack: PerRack,
  loss: Chance,
  delay: Chance,
  seed: Int,
) {
  set_time_limit(120s)
  cluster = Cluster { racks, per_rack }
  setup = Setup { cluster, faults: Faults { loss, duplicate: 20, delay }, seed }
  finished = world.run(setup, storm(cluster, seed), (_, _) => {})
  expect finished.observer.audit.violations == []
  expect finished.tally.confirmed > 0
  expect finished.observer.exposures.periods.all(exposure => exposure.ending != :ongoing)

  // Two servers have nowhere to move a session to.
  expect finished.planned.is_empty() or cluster.size() == 2
}

test "the rules hold and the shop recovers while sessions expire" (
  shop: Shop,
  loss: Chance,
  seed: Int,
) {
  set_time_limit(120s)
  setup = Setup { cluster: shop.cluster(), faults: Faults { loss }, seed }
  finished = world.run(setup, lull.plan(setup.cluster, seed), (_, _) => {})
  expect finished.observer.audit.violations == []
  expect finished.observer.exposures.periods.all(exposure => exposure.ending != :ongoing)
  expect finished.planned.is_empty() or shop == :pair
}

// Each of these can lose a server and still have a majority.
const larger_shops = [
  Cluster { racks: 3, per_rack: 1 },
  Cluster { racks: 2, per_rack: 2 },
  Cluster { racks: 3, per_rack: 2 },
]

// Retires as many servers as may be, within `span` of `start`. Half of them crash shortly before.
fn retirements(cluster: Cluster, start: Time, span: Duration, edit rng: random.Rng) -> List<Cue> {
  var cues = List<Cue>()
  for id in rng.sample(cluster.servers(), (cluster.size() - 1) / 2) {
    at = soon_after(start, span, edit rng)
    if rng.chance(0.5) { cues.push(Cue { at, action: :crash(id) }) }
    cues.push(Cue { at: soon_after(at, 50ms, edit rng), action: :retire(id) })
  }

  cues
}

// Runs the plan, and checks what has to hold whatever rescues and retirements are in it.
fn check_recovery(setup: Setup, cues: [Cue]) {
  var retired = List<Text>()
  finished = world.run(setup, cues, (_, line) => {
    for name in retired {
      expect not line.starts_with("{name} ") and not line.ends_with("with {name} as buddy")
    }

    if line.strip_suffix(" is retired") is some(name) { retired.push(name) }
  })

  expect finished.observer.audit.violations == []
  expect finished.observer.exposures.periods.all(exposure => exposure.ending != :ongoing)

  // The queue is held up only by servers whose sessions have no two other racks to go to.
  if finished.planned.first() is some(stuck) {
    others =
      setup.cluster.servers().filter(id => not stuck.group.has(id) and not finished.retired.has(id))
    expect others.all(id => id.rack == others[0].rack) and not stuck.is_retirement
  }
}

test "the rules hold through rescues and retirements in a storm" (
  rescues: Bool,
  loss: Chance,
  delay: Chance,
  seed: Int,
) {
  set_time_limit(120s)
  var rng = random.stream(seed, 3)
  cluster = larger_shops[rng.below(larger_shops.size)]
  faults = Faults { loss, duplicate: 20, delay }
  setup = Setup { cluster, faults, seed, rescue_after: if rescues { 5s } else { none } }
  check_recovery(setup, storm(cluster, seed) + retirements(cluster, 0s, storm_length, edit rng))
}

test "they hold through rescues and retirements while sessions expire" (loss: Chance, seed: Int) {
  set_time_limit(120s)
  var rng = random.stream(seed, 3)
  cluster = larger_shops[rng.below(2)]
  setup = Setup { cluster, faults: Faults { loss }, seed, rescue_after: 5s }
  check_recovery(setup, lull.plan(cluster, seed) + retirements(cluster, 30m, 30s, edit rng))
}

type RescueSeconds = Int where 5 <= it <= 12

test "a lone crash leaves no basket with one copy for 5 seconds longer than a rescue waits" (
  seconds: RescueSeconds,
  seed: Int,
) {
  var rng = random.stream(seed, 3), cues = List<Cue>()
  cluster = larger_shops[rng.below(larger_shops.size)]
  [victim, other] = rng.sample(cluster.servers(), 2) else panic("two were asked for")
  (rescue_after, crash_at) = (1s * seconds, soon_after(20s, 1s, edit rng))
  cues.push(Cue { at: crash_at, action: :crash(victim) })

  // The crash finds some sessions idle, and others in the middle of opening or of a change.
  for number in 0..30 {
    for start in [0s, crash_at - 200ms].filter(_ => rng.chance(0.7)) {
      at = soon_after(start, 200ms, edit rng)
      cues.push(adds(at, "s{number}"))
    }
  }

  if rng.chance(0.5) {
    at = soon_after(crash_at, rescue_after + 2s, edit rng)
    cues.push(Cue { at, action: :start(victim) })
  }

  // Six servers have a majority even while another is moving its sessions off and going down.
  if cluster.size() == 6 {
    at = soon_after(crash_at - 2s, 4s, edit rng)
    cues.push(Cue {
      at,
      action: if rng.chance(0.5) { :restart(:server(other)) } else { :retire(other) },
    })
  }

  finished = world.run(Setup { cluster, seed, rescue_after }, cues, (_, _) => {})
  expect finished.observer.audit.violations == []
  expect finished.observer.exposures.periods.all(exposure => {
    exposure.ending == :repaired and exposure.to - exposure.from <= rescue_after + 5s
  })
}

// Makes each planned restart one of its server's whole rack.
fn by_rack(cues: [Cue]) -> List<Cue> {
  cues.map(cue => if cue.action is :restart(:server(id)) {
    Cue { at: cue.at, action: :restart(:rack(id.rack)) }
  } else {
    cue
  })
}

const shops_of_many_racks = [
  three_by_two,
  Cluster { racks: 3, per_rack: 3 },
  Cluster { racks: 4, per_rack: 2 },
]

test "the rules hold when racks restart in a storm, and each goes down whole" (
  retires: Bool,
  loss: Chance,
  delay: Chance,
  seed: Int,
) {
  set_time_limit(120s)
  var rng = random.stream(seed, 3)
  cluster = shops_of_many_racks[rng.below(shops_of_many_racks.size)]
  var cues = by_rack(storm(cluster, seed))
  if retires { cues += retirements(cluster, 0s, storm_length, edit rng) }
  faults = Faults { loss, duplicate: 20, delay }
  setup = Setup { cluster, faults, seed, rescue_after: if retires { 5s } else { none } }
  check_recovery(setup, cues)

  // The story has to go on with the rest of a rack, once it tells of one server going down.
  var in_shop = cluster.servers(), due = List<Text>(), went = 0s
  _ = world.run(setup, cues, (at, line) => {
    if line.strip_suffix(" is retired") is some(name) { in_shop.retain(id => "{id}" != name) }

    if due.is_empty() and line.ends_with(" planned restart") {
      due = in_shop
        .filter(id => "{id}"[0] == line[0])
        .map(id => "{id} goes down for its planned restart")
      went = at
    }

    if not due.is_empty() { expect at == went and line == due.remove(0) }
  })

  expect due.is_empty()
}

test "they hold when a rack restarts while sessions expire" (loss: Chance, seed: Int) {
  set_time_limit(120s)
  setup = Setup { cluster: three_by_two, faults: Faults { loss }, seed }
  check_recovery(setup, by_rack(lull.plan(three_by_two, seed)))
}

test "with nothing wrong, each rack goes within 10 seconds of its turn, however busy the shop" (
  seed: Int,
) {
  set_time_limit(120s)
  var rng = random.stream(seed, 3), cues = List<Cue>()
  asked = soon_after(2s, 2s, edit rng)
  for _ in 0..3 {
    cues.push(Cue { at: asked, action: :restart(:rack(rng.below(3))) })
  }

  for _ in 0..600 {
    at = soon_after(0s, 40s, edit rng)
    cues.push(adds(at, "s{rng.below(100)}", rng.below(3)))
  }

  var turn = asked
  finished = world.run(Setup { cluster: three_by_two, seed }, cues, (at, line) => {
    if line.ends_with(" planned restart") { expect at - turn <= 10s }
    if line.ends_with(" is up, with no baskets") { turn = at }
  })

  expect finished.tally.restarts == 6 and finished.tally.confirmed == 600
  expect finished.observer.audit.violations == [] and finished.observer.exposures.periods == []
}

// Each shopper's second click comes amid splits that are short enough to break takeovers off, or
// after them. The last split is healed just before the basket would expire by that click.
test "splits never expire a basket within 30 minutes of a click, answered or not" (
  rescues: Bool,
  seed: Int,
) {
  set_time_limit(120s)
  var rng = random.stream(seed, 3), cues = List<Cue>()
  cluster = larger_shops[rng.below(larger_shops.size)]
  servers = cluster.servers()
  trouble = soon_after(1m, 27m, edit rng)
  for _ in 0..rng.between(1, 4) {
    side = rng.sample(servers, servers.size / 2)
    cues.push(Cue { at: soon_after(trouble, 6s, edit rng), action: :split(side) })
  }

  if rng.chance(0.3) {
    cues.push(Cue {
      at: trouble - 200ms,
      action: :restart(:server(servers[rng.below(servers.size)])),
    })
  }

  for number in 0..shoppers {
    name = "s{number}"
    at = soon_after(trouble, 12s, edit rng)
    cues.push(adds(0s, name))
    cues.push(Cue { at, action: :click(name, 1, :view) })
    cues.push(Cue { at: at + 29m + 55s, action: :click(name, 1, :view) })
  }

  cues.push(Cue { at: trouble + 29m + 30s, action: :heal })
  var shown = 0
  setup = Setup { cluster, seed, rescue_after: if rescues { 5s } else { none } }
  finished = world.run(setup, cues, (at, line) => {
    if at > trouble + 29m and line.ends_with(", basket: 1 tea") { shown += 1 }
  })

  expect shown == shoppers and finished.observer.audit.violations == []
}

// A takeover is three round trips of at most 40 milliseconds, and may have to yield to another.
const takeover_time = 200ms

test "a waiting restart or retirement never delays the new pairs that follow a retirement" (
  seed: Int,
) {
  var rng = random.stream(seed, 3), cues = List<Cue>()
  cluster = Cluster { racks: rng.between(2, 3), per_rack: u8(rng.between(2, 3)) }
  [victim, absent] = rng.sample(cluster.servers(), 2) else panic("two were asked for")
  for number in 0..30 { cues.push(adds(0s, "s{number}")) }

  waiting = cluster.servers()[rng.below(cluster.size())]
  departure: Action = match rng.below(3) {
    0 if cluster.size() > 4 => :retire(waiting)
    1 => :restart(:rack(waiting.rack))
    else => :restart(:server(waiting))
  }

  // A third server may be cut off in the middle of the sweep, if that leaves a majority.
  is_cut_off = cluster.size() > 4 and rng.chance(0.7)
  cut_at = soon_after(10s, 300ms, edit rng)
  if is_cut_off { cues.push(Cue { at: cut_at, action: :split([absent]) }) }
  crash_at = cut_at + takeover_time
  retire_at = soon_after(crash_at, 4s, edit rng)
  cues += [
    Cue { at: if rng.chance(0.7) { 10s } else { crash_at }, action: departure },
    Cue { at: crash_at, action: :crash(victim) },
    Cue { at: retire_at, action: :retire(victim) },
  ]

  var pairs = Map<Text, List<Text>>(), due: Time? = none, has_left = false
  finished = world.run(Setup { cluster, seed }, cues, (at, line) => {
    if due is some(limit) and at > limit { return }
    if line == "{victim} is retired" {
      due = at + takeover_time
    } else if line.ends_with(" planned restart") or line.ends_with(" is retired") {
      has_left = true
    } else if line.words().list() is [primary, .., shopper, "session,", "with", buddy, "as", _] {
      pairs[shopper] = [primary, buddy]
    }
  })

  expect pairs.size == 30 and finished.observer.audit.violations == []
  for _, pair in pairs {
    expect has_left or not pair.has("{victim}") or (is_cut_off and pair.has("{absent}"))
  }
}
