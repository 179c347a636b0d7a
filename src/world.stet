// Runs a plan: carries messages between tabs and servers, and has the observer watch it all.
part world/machines, world/shoppers

import random
import ./agenda { Agenda }
import ./cluster { Group, Rack, ServerId }
import ./messages { Effect, Message, Reply, Request }
import ./network { Network }
import ./observer { Observer }
import ./plan { Action, Cue, Setup }
import ./server { Server, tick_interval }
import ./session { Note, Outcome, Term, Time, Visit }
import ./sweep { Inventory }
import ./tab { Click, Tab }
import ./watch { Servers }

// A run ends this long after the last cue, finished click, planned restart or retirement.
const wind_down = 1m

type Event =
  | cue(Action)
  | tick(ServerId)
  | reboot_done(ServerId, boot: Int)
  | message(from: ServerId, to: ServerId, Message)
  | request(to: ServerId, Request)
  | reply(Reply)
  | wake(Visit, tab: Int)

pub data Tally {
  confirmed: Int = 0,
  told_gone: Int = 0,
  given_up: Int = 0,
  stale_clicks: Int = 0,
  redirects: Int = 0,
  promotions: Int = 0,
  rescues: Int = 0,  // these are among the promotions
  other_pairings: Int = 0,
  crashes: Int = 0,
  restarts: Int = 0,
  longest_restart_wait: Duration = 0s,
}

pub type World {
  pub readonly setup: Setup,
  pub readonly now: Time = 0s,
  end: Time = 0s,
  agenda: Agenda<Event>,
  rng: random.Rng,
  pub readonly network: Network,
  server_ids: List<ServerId>,  // those that aren't retired
  servers: Servers,
  down: Set<ServerId> = Set(),
  pub readonly retired: Set<ServerId> = Set(),  // in the order that they went
  pub readonly planned: Deque<Departure> = Deque(),
  shoppers: Map<Text, Shopper> = Map(),  // a visit's number is its position here
  pub readonly observer: Observer = Observer.new(),
  pub readonly tally: Tally = Tally {},
  news: List<Text> = [],
}
  // A retired server never comes back.
  claim every id in @retired { @down.has(id) }
  claim every method except [shopper] {
    every id in old @retired { @retired.has(id) }
  }

  claim every id: ServerId {
    @server_ids.has(id) == (@setup.cluster.has(id) and not @retired.has(id))
  }

  // A server that's down stays down until it's started.
  claim every method except [shopper, handle, act, start] {
    every id in old @down { @down.has(id) }
  }

// Passes each thing that's worth telling to `narrate`, and returns the world as the run leaves it.
pub fn run<E>(setup: Setup, cues: [Cue], narrate: fn(Time, Str) fails E) -> World {
  var world = World.new(setup, cues)
  while world.agenda.next(world.end) is some((at, event)) {
    world.now = at
    world.handle(event)
    for line in world.news { narrate(at, line) }
    world.news.clear()
  }

  world.now = world.end
  world.observer.finish(world.servers, world.now)
  world
}

fn World.new(setup: Setup, cues: [Cue]) -> World {
  server_ids = setup.cluster.servers()
  var world = World {
    setup,
    end: (cues.map(cue => cue.at).max() else 0s) + wind_down,
    agenda: Agenda.new(),
    rng: random.stream(setup.seed, 0),
    network: Network.new(setup.faults, random.stream(setup.seed, 1)),
    server_ids,
    servers: Map.of(server_ids, id => (id, Server.new(setup.cluster, id, setup.rescue_after))),
  }

  // The servers' timers aren't in step.
  for id in server_ids {
    world.agenda.add(Duration.from_ms(world.rng.below(tick_interval.ms())), :tick(id))
  }

  for cue in cues { world.agenda.add(cue.at, :cue(cue.action)) }
  world
}

fn World.handle(edit self, event: Event) {
  match event {
    :cue(action) => @act(action)
    :tick(id) => @tick(id)
    :reboot_done(id, boot) => if @servers[id].life.boot == boot { @start(id) }
    :message(from, to, message) => if not @down.has(to) {
      @servers[to].on_message(from, message, @now)
      if message is :about(visit, _) { @observer.observe(visit, @servers, @now) }
      @carry_out_effects(to)
    }
    :request(to, request) => if not @down.has(to) {
      @servers[to].on_request(request, @now)
      @observer.observe(request.visit, @servers, @now)
      @carry_out_effects(to)
    }
    :reply(reply) => @receive(reply)
    :wake(visit, tab) => @drive_tab(visit, tab)
  }
}

fn World.act(edit self, action: Action) {
  match action {
    :click(shopper, tab, click) => @click(shopper, tab, click)
    :crash(id) => @crash(id)
    :start(id) => @start(id)
    :restart(group) => @plan_restart(group)
    :retire(id) => @plan_retirement(id)
    :split(side) => {
      @network.split(side)
      @news.push("the network parts {side.map(id => "{id}").join(" ")} from the other servers")
    }
    :heal => {
      @network.heal()
      @news.push("the network is whole")
    }
    :wait => {}
    :misbehave(id, effect) => @carry_out(id, effect)
  }
}

fn World.carry_out_effects(edit self, id: ServerId) {
  for effect in @servers[id].take_effects() { @carry_out(id, effect) }
}

fn World.carry_out(edit self, id: ServerId, effect: Effect) {
  match effect {
    :send(to, message) => for latency in @network.between_servers(id, to) {
      @agenda.add(@now + latency, :message(id, to, message))
    }
    :reply(reply) => @send_reply(id, reply)
    :settled(visit, outcome, rescued) => @count_takeover(visit, outcome, rescued)
    :depart => @depart(:server(id))
    :rack_swept(swept) => @restart_rack_if_ready(id.rack, swept)
  }
}

fn World.keep_going(edit self) { @end = max(@end, @now + wind_down) }
