// Crashes, starts, planned restarts and retirements.
part of world

const reboot_time = 10s

// A planned restart or retirement.
pub data Departure { server: ServerId, asked: Time, is_retirement: Bool }

// The operator restarts one server at a time, and asks again if a crash has made it forget.
fn World.tick(edit self, id: ServerId) {
  @agenda.add(@now + tick_interval, :tick(id))
  if @down.has(id) { return }
  if @planned.first()?.server == id { @servers[id].plan_restart() }
  @servers[id].tick(@now)
  @carry_out_effects(id)
}

fn World.crash(edit self, id: ServerId) {
  if @retired.has(id) { return }
  if @down.has(id) { return @news.push("{id} is already down") }
  @news.push("{id} crashes")
  @tally.crashes += 1
  @audit.before_crash(@servers[id], @now)
  @power_off(id)
}

fn World.start(edit self, id: ServerId) {
  if @retired.has(id) { return }
  if @down.swap_remove(id) { @news.push("{id} is up, with no baskets") }
}

fn World.plan_restart(edit self, id: ServerId) {
  if @retired.has(id) { return }
  @news.push("a restart of {id} is planned")
  @planned.push_back(Departure { server: id, asked: @now, is_retirement: false })
}

fn World.plan_retirement(edit self, id: ServerId) {
  if @retired.has(id) or @waits_to_retire(id) { return }
  if @down.has(id) { return @retire(id) }
  @news.push("a retirement of {id} is planned")
  @planned.push_back(Departure { server: id, asked: @now, is_retirement: true })
}

fn World.waits_to_retire(self, id: ServerId) -> Bool {
  @planned.any(departure => departure.server == id and departure.is_retirement)
}

// The server has said that the shop is ready to do without it.
fn World.depart(edit self, id: ServerId) {
  departure = @planned.first() else panic("a server leaves only when it's asked to")
  if not departure.is_retirement { return @restart(id, waited: @now - departure.asked) }
  @audit.before_departure([id], :early_retirement, @servers, @now)
  @power_off(id)
}

fn World.restart(edit self, id: ServerId, waited: Duration) {
  _ = @planned.pop_front()
  @news.push("{id} goes down for its planned restart")
  @tally.restarts += 1
  @tally.longest_restart_wait = max(@tally.longest_restart_wait, waited)
  @audit.before_departure([id], :early_restart, @servers, @now)
  @power_off(id)
  @agenda.add(@now + reboot_time, :reboot_done(id, @servers[id].life.boot))
  @keep_going()
}

// A server that's waiting to retire does so as soon as it's down, whatever the cause.
fn World.power_off(edit self, id: ServerId) {
  @down.add(id)
  @servers[id] = @servers[id].rebooted(@now)
  @audit.observe_all(@servers, @now)
  if @waits_to_retire(id) { @retire(id) }
}

// The other servers are told directly, and not over the network.
fn World.retire(edit self, id: ServerId) {
  proved require @down.has(id)

  @news.push("{id} is retired")
  @retired.add(id)
  @server_ids.retain(other => other != id)
  @planned.retain(departure => departure.server != id)
  for other in copy @server_ids {
    @servers[other].on_retirement(id, @now)
    @carry_out_effects(other)
  }

  @audit.observe_all(@servers, @now)
  @keep_going()
}
