// What has to be true whenever a server says something that others rely on. All of this is for the
// claims in server.stet, and none of it runs. Its time limits are NOTES.md's, and not the code's.
part of server

spec fn is_assurance(effect: Effect) -> Bool { effect is :restart | :send(_, :inventory(_, _)) }

spec fn adds_no_assurance(before: [Effect], after: [Effect]) -> Bool {
  every effect in after { not is_assurance(effect) or before.has(effect) }
}

// Whether a server that was in this state may give this assurance on getting this message.
spec fn is_justified(
  effect: Effect,
  server: Server,
  from: ServerId,
  message: Message,
  now: Time,
) -> Bool {
  match effect {
    :restart => message is :inventory(began, latest) and may_restart(server, began, latest, now)
    :send(to, :inventory(began, inventory)) =>
      to == from and message == :sweep(began) and is_inventory_of(inventory, server, now)
    else => false
  }
}

// A restart needs a round that's under a second old, in which no server's inventory has a
// straggler.
spec fn may_restart(server: Server, began: Time, latest: Inventory, now: Time) -> Bool {
  server.round is some(round)
    and round.began == began
    and now < began + 1s
    and any inventories: List<Inventory> {
      is_whole_sweep(inventories, server, latest, now)
        and sweep.is_clear(server.life.server, inventories)
    }
}

// They cover every server. This one's is up to date, and the others came during its round.
spec fn is_whole_sweep(
  inventories: [Inventory],
  server: Server,
  latest: Inventory,
  now: Time,
) -> Bool {
  (every id: ServerId {
    if server.cluster.has(id) {
      any inventory in inventories { inventory.from.server == id }
    }
  })
    and (any own in inventories { is_inventory_of(own, server, now) })
    and every inventory in inventories {
      inventory == latest
        or is_inventory_of(inventory, server, now)
        or (server.round is some(round)
          and round.inventories.get(inventory.from.server) == inventory)
    }
}

// It lists every session that the server knows, with its outcome and any unexpired copy.
spec fn is_inventory_of(inventory: Inventory, server: Server, now: Time) -> Bool {
  inventory.from == server.life
    and inventory.listings.size == server.slots.size
    and every at, entry in server.slots.entry_list() {
      listing = inventory.listings[at]
      listing.visit == entry.key
        and listing.outcome == entry.value.outcome
        and listing.held
          == if entry.value.replica is some(held) and now < held.expires {
            some(held.note)
          } else {
            none
          }
    }
}

spec fn is_new_round(round: Round?, now: Time) -> Bool {
  round is some(started) and started.began == now and started.inventories.is_empty()
}

// A round takes in only the inventories that were sent in answer to it.
spec fn gathers_only(before: Round?, after: Round?, message: Message) -> Bool {
  if after is some(round) {
    before is some(earlier)
      and earlier.began == round.began
      and every id, inventory in round.inventories {
        earlier.inventories.get(id) == inventory or message == :inventory(round.began, inventory)
      }
  }
}
