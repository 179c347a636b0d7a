// Makes up a stretch of trading, with its share of trouble.
import cli
import random
import ./basket { Step }
import ./cluster { ServerId }
import ./plan { Action, Cue, Setup }
import ./session { Time }
import ./tab { Click }

pub type Span = Duration where 1s <= it <= plan.latest_time, "must be from 1s to a year"
pub type Count = Int where it >= 0

pub data Workload {
  shoppers: Count = 300,    // how many shoppers visit
  duration: Span = 1h,      // how long shoppers and trouble keep coming
  crashes: Count = 10,      // how many times a server crashes, for up to a minute
  rack_outages: Count = 1,  // how many times a whole rack does
  splits: Count = 3,        // how many times the network splits, for up to 30 seconds
  restarts: Count = 6,      // how many restarts are planned
  retirements: Count = 0,   // how many servers retire, each with an even chance of crashing first
}

pub Workload is cli.Cli

const items: List<Text> = ["tea", "jam", "oil", "rice", "soap", "figs"]

type Planner { rng: random.Rng, duration: Duration, cues: List<Cue> = [] }

pub fn make(setup: Setup, workload: Workload) -> List<Cue> {
  require setup.cluster.can_retire(workload.retirements)

  rng = random.stream(setup.seed, 2)
  var planner = Planner { rng, duration: workload.duration }
  servers = setup.cluster.servers()
  for number in 0..workload.shoppers { planner.add_visit("shopper{number + 1}") }
  for _ in 0..workload.crashes { planner.add_outage([planner.one_of(servers)]) }
  for _ in 0..workload.rack_outages {
    rack = planner.rng.below(setup.cluster.racks)
    planner.add_outage(servers.filter(id => id.rack == rack))
  }

  for _ in 0..workload.splits { planner.add_split(servers) }
  for _ in 0..workload.restarts {
    planner.add(planner.any_time(), :restart(:server(planner.one_of(servers))))
  }

  for id in planner.rng.sample(servers, workload.retirements) { planner.add_retirement(id) }
  planner.add(workload.duration, :wait)
  planner.cues
}

fn Planner.add(edit self, at: Time, take action: Action) { @cues.push(Cue { at, action }) }

fn Planner.one_of<T: Copy>(edit self, choices: [T]) -> T { choices[@rng.below(choices.size)] }

fn Planner.between(edit self, low: Duration, high: Duration) -> Duration {
  Duration.from_ms(@rng.between(low.ms(), high.ms()))
}

fn Planner.any_time(edit self) -> Time { @between(0s, @duration) }

fn Planner.add_visit(edit self, shopper: Str) {
  var at = @any_time()
  tabs = @rng.between(1, 3)
  for _ in 0..@rng.between(2, 20) {
    if at > @duration { return }
    @add(at, :click(shopper, @rng.between(1, tabs), @any_click()))
    at += @pause()
  }
}

fn Planner.any_click(edit self) -> Click {
  match @rng.below(10) {
    0..=4 => :change(Step.add(@one_of(items), @rng.between(1, 3)))
    5 => :change(Step.remove(@one_of(items), 1))
    6..=8 => :view
    else => :resend
  }
}

// Some clicks race with the one before, and a few come so late that the session has expired.
fn Planner.pause(edit self) -> Duration {
  match @rng.below(100) {
    0..=19 => @between(0s, 100ms)
    20..=84 => @between(1s, 30s)
    85..=97 => @between(30s, 10m)
    else => @between(25m, 35m)
  }
}

fn Planner.add_outage(edit self, victims: [ServerId]) {
  at = @any_time()
  for id in victims {
    @add(at, :crash(id))
    @add(at + @between(1s, 1m), :start(id))
  }
}

fn Planner.add_split(edit self, servers: [ServerId]) {
  at = @any_time()
  size = @rng.between(1, servers.size / 2)
  @add(at, :split(@rng.sample(servers, size)))
  @add(at + @between(1s, 30s), :heal)
}

fn Planner.add_retirement(edit self, id: ServerId) {
  at = @any_time()
  if @rng.chance(0.5) { @add(at, :crash(id)) }
  @add(at, :retire(id))
}
