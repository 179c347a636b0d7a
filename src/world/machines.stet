// Crashes, starts and planned restarts.
part of world

const reboot_time = 10s

pub data PlannedRestart { server: ServerId, asked: Time }

// The operator restarts one server at a time, and asks again if a crash has made it forget.
fn World.tick(edit self, id: ServerId) {
  @agenda.add(@now + tick_interval, :tick(id))
  if @down.has(id) { return }
  if @planned.first()?.server == id { @servers[id].plan_restart() }
  @servers[id].tick(@now)
  @carry_out_effects(id)
}

fn World.crash(edit self, id: ServerId) {
  if @down.has(id) { return @news.push("{id} is already down") }
  @news.push("{id} crashes")
  @tally.crashes += 1
  @audit.before_crash(@servers[id], @now)
  @power_off(id)
}

fn World.start(edit self, id: ServerId) {
  if @down.swap_remove(id) { @news.push("{id} is up, with no baskets") }
}

fn World.plan_restart(edit self, id: ServerId) {
  @news.push("a restart of {id} is planned")
  @planned.push_back(PlannedRestart { server: id, asked: @now })
}

fn World.restart(edit self, id: ServerId) {
  planned = @planned.pop_front() else panic("a server restarts only when it's asked to")
  waited = @now - planned.asked
  @news.push("{id} goes down for its planned restart")
  @tally.restarts += 1
  @tally.longest_restart_wait = max(@tally.longest_restart_wait, waited)
  @audit.before_restart(id, @servers, @now)
  @power_off(id)
  @agenda.add(@now + reboot_time, :reboot_done(id, @servers[id].life.boot))
  @keep_going()
}

fn World.power_off(edit self, id: ServerId) {
  @down.add(id)
  @servers[id] = @servers[id].rebooted(@now)
  @audit.observe_all(@servers, @now)
}
