// A departure: a server or its rack goes down as planned, and it's all one to a server whether
// that's to restart or to retire. The server sweeps the shop in rounds: it collects every server's
// inventory, and has a new pair chosen for each session that would be left with fewer than two
// copies. It goes after a round that finds none. When a whole rack is to go, all its servers turn
// sessions away, and one sweeps for them.
part of server

// A round's inventories are out of date after this long.
pub const round_limit = 1s

type Round { began: Time, inventories: Map<ServerId, Inventory> }
  claim every id, inventory in @inventories { inventory.from.server == id }

pub fn Server.plan_departure(edit self, group: Group) {
  require group.has(@life.server)

  @departing = group
}

// A rack's is the first of its servers that isn't retired.
fn Server.is_sweeper(self) -> Bool {
  @departing is some(group) and not @peers.ids().any(id => group.has(id) and id < @life.server)
}

// Whether the server turns new sessions away. It doesn't while its departure is held up for other
// reasons, since the shop may then need it as a buddy.
fn Server.is_leaving(self, now: Time) -> Bool {
  @departing is some(group) and @peers.span_two_racks(group) and @peers.hears_all(now)
}

fn Server.run_round(edit self, now: Time) {
  claim identical(@round, old @round) or is_new_round(@round, now)

  if now >= @next_round and @peers.hears_all(now) {
    @round = Round { began: now, inventories: Map() }
    @next_round = now + round_limit
  }

  round = @round else return
  if now >= round.began + round_limit { return }
  for id in @peers.ids() {
    if not round.inventories.has(id) { @outbox.push(:send(id, :sweep(round.began))) }
  }
}

pub fn Server.inventory(self, now: Time) -> Inventory {
  claim is_inventory_of(result, self, now)

  listings = @slots.map((visit, slot) => {
    Listing {
      visit,
      server: @life.server,
      outcome: slot.outcome,
      held: slot.live_replica(now)
        .map(replica => Held { note: replica.note, expires: replica.expires }),
    }
  })

  Inventory { from: @life, listings }
}

fn Server.on_inventory(edit self, began: Time, inventory: Inventory, now: Time) {
  claim every effect in @outbox {
    if is_assurance(effect) and not (old @outbox).has(effect) {
      is_cleared(effect, old self, began, inventory, now)
    }
  }

  claim gathers_only(old @round, @round, :inventory(began, inventory))

  edit round = @round else return
  if began != round.began or now >= began + round_limit { return }
  round.inventories[inventory.from.server] = inventory
  own_id = @life.server
  retired = @peers.retired
  if not @cluster.servers()
      .all(id => id == own_id or retired.has(id) or round.inventories.has(id)) {
    return
  }

  if round.inventories.any((_, other) => @peers.has_ended(other.from)) { return }

  // Its own comes last, so that nothing can reach this server between the check and its going.
  inventories = round.inventories.values() + [@inventory(now)]
  group = @departing else panic("a server sweeps only when it's waiting to go")
  stragglers = sweep.stragglers(group, inventories, now)
  prove is_whole_sweep(inventories, old self, inventory, now)
  @round = none
  if stragglers.is_empty() {
    return @outbox.push(if group is :rack(_) { :rack_swept(inventories) } else { :depart })
  }

  if not @is_leaving(now) { return }
  others = @peers.outside(group)
  for Straggler { visit, nearest } in stragglers {
    @send_about(visit, nearest else others[visit.number.floor_mod(others.size)], :rehome(began))
  }
}

fn Server.on_rehome(edit self, visit: Visit, round_began: Time, now: Time) {
  is_under_way = @slots.get(visit) is some(slot) and slot.promised.began >= round_began
  if is_under_way or not @can_take_over(visit, now) { return }

  // A busy session always has a job, so this can't wait for it to have none.
  if @jobs.get(visit) is some(job) and job.stage is not :storing(_) { return }
  @take_over(visit, :sweep, if @jobs.has(visit) { @remove_job(visit) } else { [] }, now)
}
