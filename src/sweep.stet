// Decides, from every server's inventory, which sessions a planned restart has to wait for.
import ./cluster { ServerId }
import ./session { Life, Note, Outcome, Visit }

// What one server knows about one session. `held` is the note of its unexpired replica.
pub data Listing { visit: Visit, server: ServerId, outcome: Outcome?, held: Note? }
pub data Inventory { from: Life, listings: List<Listing> }

// A session that has to be given a new pair, and the server that's best placed to do it.
pub data Straggler { visit: Visit, nearest: ServerId? }

// `staying` has the present life of each server but the one that's restarting.
spec fn is_left_alone(note: Note, staying: Set<Life>) -> Bool {
  staying.has(note.primary) and staying.has(note.buddy)
}

spec fn is_replaced(note: Note, listings: [Listing]) -> Bool {
  any listing in listings {
    listing.outcome is some(outcome) and outcome.term() > note.term()
  }
}

fn is_at_risk(note: Note, listings: [Listing], staying: Set<Life>) -> Bool {
  claim result == not (is_left_alone(note, staying) or is_replaced(note, listings))

  if staying.has(note.primary) and staying.has(note.buddy) { return false }
  not listings.any(listing => listing.outcome is some(outcome) and outcome.term() > note.term())
}

// Takes one session's listings. A pair that isn't recorded yet counts too, since it may be soon.
fn must_wait_for(listings: [Listing], staying: Set<Life>) -> Bool {
  // A session that anyone holds is passed only if each pair that it has, or is about to have, is
  // made of two servers that are staying up and haven't rebooted since.
  claim if not result and any listing in listings { listing.held is not none } {
    every listing in listings {
      (if listing.held is some(note) {
        is_left_alone(note, staying) or is_replaced(note, listings)
      })
        and (if listing.outcome is some(:paired(note)) {
          is_left_alone(note, staying) or is_replaced(note, listings)
        })
    }
  }

  // A session that has expired or been lost holds nothing up.
  claim if result {
    any listing in listings { listing.held is not none }
  }

  listings.any(listing => listing.held is not none) and listings.any(listing => {
    (listing.held is some(held) and is_at_risk(held, listings, staying))
      or (listing.outcome is some(:paired(recorded)) and is_at_risk(recorded, listings, staying))
  })
}

// Whether the server answered the sweep without having rebooted, and isn't the one that's leaving.
spec fn stays(life: Life, leaving: ServerId, inventories: [Inventory]) -> Bool {
  life.server != leaving and any inventory in inventories { inventory.from == life }
}

spec fn all_listings(inventories: [Inventory]) -> [Listing] {
  inventories.flat_map(inventory => inventory.listings)
}

spec fn is_out_of_harm(
  visit: Visit,
  note: Note,
  leaving: ServerId,
  inventories: [Inventory],
) -> Bool {
  (stays(note.primary, leaving, inventories) and stays(note.buddy, leaving, inventories))
    or any later in all_listings(inventories) {
      later.visit == visit and later.outcome is some(outcome) and outcome.term() > note.term()
    }
}

// In each session that anyone holds, every pair that's held or recorded has either been replaced,
// or is made of two servers that stay.
pub spec fn is_clear(leaving: ServerId, inventories: [Inventory]) -> Bool {
  listings = all_listings(inventories)
  every listing in listings {
    if any holder in listings { holder.visit == listing.visit and holder.held is not none } {
      (if listing.held is some(note) { is_out_of_harm(listing.visit, note, leaving, inventories) })
        and (if listing.outcome is some(:paired(note)) {
          is_out_of_harm(listing.visit, note, leaving, inventories)
        })
    }
  }
}

// `groups` has each of these listings under its own visit, and has no others.
spec fn is_grouping(groups: Map<Visit, List<Listing>>, listings: [Listing]) -> Bool {
  (every visit, group in groups {
    every listing in group { listing.visit == visit and listings.has(listing) }
  })
    and every listing in listings {
      groups.get(listing.visit) is some(group) and group.has(listing)
    }
}

// Joining the listings first would take another copy of them, at the peak of a large run's memory.
fn group_by_visit(inventories: [Inventory]) -> Map<Visit, List<Listing>> {
  claim is_grouping(result, all_listings(inventories))

  var groups = Map<Visit, List<Listing>>()
  for done, inventory in inventories {
    invariant is_grouping(groups, all_listings(inventories[..done]))

    for at, listing in inventory.listings {
      invariant is_grouping(groups, all_listings(inventories[..done]) + inventory.listings[..at])

      groups.get_or_insert(listing.visit, []).push(listing)
    }
  }

  groups
}

// Takes an inventory from every server, including the one that's leaving.
pub fn stragglers(leaving: ServerId, inventories: [Inventory]) -> List<Straggler> {
  claim if result.is_empty() { is_clear(leaving, inventories) }
  claim if is_clear(leaving, inventories) { result.is_empty() }

  staying =
    Set.of(inventories.map(inventory => inventory.from).filter(life => life.server != leaving))
  by_visit = group_by_visit(inventories)

  // Judging each session by its own listings comes to the same as judging them all together.
  prove every life: Life { staying.has(life) == stays(life, leaving, inventories) }

  prove every visit, listings in by_visit {
    every note: Note {
      is_out_of_harm(visit, note, leaving, inventories)
        == (is_left_alone(note, staying) or is_replaced(note, listings))
    }
  }

  prove every _, listings in by_visit {
    if is_clear(leaving, inventories) { not must_wait_for(listings, staying) }
  }

  by_visit.filter_map((visit, listings) => {
    if not must_wait_for(listings, staying) { return none }
    holder = listings.first_where(listing => listing.held is not none and listing.server != leaving)
    Straggler { visit, nearest: holder?.server }
  })
}
