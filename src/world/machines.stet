// Crashes, starts, planned restarts and retirements.
part of world

const reboot_time = 10s

// A planned restart or retirement.
pub data Departure { group: Group, asked: Time, is_retirement: Bool }

// Those that aren't retired, in order of number.
fn World.members(self, group: Group) -> List<ServerId> { @server_ids.filter(id => group.has(id)) }

// The operator asks one server or rack to go at a time, and again if a crash has made it forget.
fn World.tick(edit self, id: ServerId) {
  @agenda.add(@now + tick_interval, :tick(id))
  if @down.has(id) { return }
  if @planned.first() is some(next) and next.group.has(id) { @ask_to_leave(next.group) }
  @servers[id].tick(@now)
  @carry_out_effects(id)
}

fn World.ask_to_leave(edit self, group: Group) {
  // While a server is down a rack can't go, and may be needed for new pairs.
  if group is :rack(_) and @server_ids.any(id => @down.has(id)) { return }
  for id in @members(group) { @servers[id].plan_departure(group) }
}

fn World.crash(edit self, id: ServerId) {
  if @retired.has(id) { return }
  if @down.has(id) { return @news.push("{id} is already down") }
  @news.push("{id} crashes")
  @tally.crashes += 1
  @observer.before_crash(@servers[id], @now)
  @power_off([id])
}

fn World.start(edit self, id: ServerId) {
  if @retired.has(id) { return }
  if @down.swap_remove(id) { @news.push("{id} is up, with no baskets") }
}

fn World.plan_restart(edit self, group: Group) {
  if @members(group).is_empty() { return }
  @news.push("a restart of {group} is planned")
  @planned.push_back(Departure { group, asked: @now, is_retirement: false })
}

fn World.plan_retirement(edit self, id: ServerId) {
  if @retired.has(id) or @waits_to_retire(id) { return }
  if @down.has(id) { return @retire(id) }
  @news.push("a retirement of {id} is planned")
  @planned.push_back(Departure { group: :server(id), asked: @now, is_retirement: true })
}

fn World.waits_to_retire(self, id: ServerId) -> Bool {
  @planned.any(departure => departure.group.has(id) and departure.is_retirement)
}

// A server of the rack may have crashed, or taken a session on, since it answered the sweep. So the
// operator looks at each of them directly, in the moment before they go.
fn World.restart_rack_if_ready(edit self, rack: Rack, swept: [Inventory]) {
  // The rack's servers that aren't retired all go from up to down, or else nothing happens.
  claim identical(self, old self) or every id: ServerId {
    if id.rack == rack and (old @setup).cluster.has(id) and not (old @retired).has(id) {
      not (old @down).has(id) and @down.has(id)
    }
  }

  // They go only if the sweep still holds with what each of them has now.
  claim identical(self, old self)
    or sweep.is_ready(
      :rack(rack),
      swept.filter(answer => answer.from.server.rack != rack)
        + (old self).members(:rack(rack)).map(id => (old @servers)[id].inventory(old @now)),
      old @now,
    )

  members = @members(:rack(rack))
  if members.any(id => @down.has(id)) { return }
  present = members.map(id => @servers[id].inventory(@now))
  if sweep.is_still_ready(rack, swept, present, @now) { @depart(:rack(rack)) }
}

// The shop is ready to do without these servers.
fn World.depart(edit self, group: Group) {
  claim every id in old @server_ids {
    if group.has(id) { @down.has(id) }
  }

  departure = @planned.first() else panic("a server leaves only when it's asked to")
  ids = @members(group)
  if not departure.is_retirement { return @restart(ids, waited: @now - departure.asked) }
  @observer.before_departure(ids, :early_retirement, @servers, @now)
  @power_off(ids)
}

fn World.restart(edit self, ids: [ServerId], waited: Duration) {
  claim every id in ids { @down.has(id) }

  _ = @planned.pop_front()
  for id in ids { @news.push("{id} goes down for its planned restart") }
  @tally.restarts += ids.size
  @tally.longest_restart_wait = max(@tally.longest_restart_wait, waited)
  @observer.before_departure(ids, :early_restart, @servers, @now)
  @power_off(ids)
  for id in ids {
    @agenda.add(@now + reboot_time, :reboot_done(id, @servers[id].life.boot))
  }

  @keep_going()
}

// A server that's waiting to retire does so as soon as it's down, whatever the cause. They all go
// down first, so that none of them acts on the news.
fn World.power_off(edit self, ids: [ServerId]) {
  claim every id in ids { @down.has(id) }

  for id in ids {
    @down.add(id)
    @servers[id] = @servers[id].rebooted(@now)
  }

  @observer.observe_all(@servers, @now)
  for id in ids {
    if @waits_to_retire(id) { @retire(id) }
  }
}

// The other servers are told directly, and not over the network.
fn World.retire(edit self, id: ServerId) {
  proved require @down.has(id)

  @news.push("{id} is retired")
  @retired.add(id)
  @server_ids.retain(other => other != id)
  is_rack_empty = @members(:rack(id.rack)).is_empty()
  @planned.retain(
    departure => departure.group != :server(id)
      and not (is_rack_empty and departure.group == :rack(id.rack))
  )
  for other in copy @server_ids {
    @servers[other].on_retirement(id, @now)
    @carry_out_effects(other)
  }

  @observer.observe_all(@servers, @now)
  @keep_going()
}
