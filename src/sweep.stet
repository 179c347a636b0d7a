// Decides, from every server's inventory, which sessions a planned restart has to wait for.
import ./cluster { ServerId }
import ./session { Life, Note, Outcome, Visit }

// What one server knows about one session. `held` is the note of its unexpired replica.
pub data Listing { visit: Visit, server: ServerId, outcome: Outcome?, held: Note? }
pub data Inventory { from: Life, listings: List<Listing> }

// A session that has to be given a new pair, and the server that's best placed to do it.
pub data Straggler { visit: Visit, nearest: ServerId? }

// `staying` has the present life of each server but the one that's restarting.
spec fn is_left_alone(note: Note, staying: Set<Life>) -> Bool {
  staying.has(note.primary) and staying.has(note.buddy)
}

spec fn is_replaced(note: Note, listings: [Listing]) -> Bool {
  any listing in listings {
    listing.outcome is some(outcome) and outcome.term() > note.term()
  }
}

fn is_at_risk(note: Note, listings: [Listing], staying: Set<Life>) -> Bool {
  claim result == not (is_left_alone(note, staying) or is_replaced(note, listings))

  if staying.has(note.primary) and staying.has(note.buddy) { return false }
  not listings.any(listing => listing.outcome is some(outcome) and outcome.term() > note.term())
}

// Takes one session's listings. A pair that isn't recorded yet counts too, since it may be soon.
fn must_wait_for(listings: [Listing], staying: Set<Life>) -> Bool {
  // A session that anyone holds is passed only if each pair that it has, or is about to have, is
  // made of two servers that are staying up and haven't rebooted since.
  claim if not result and any listing in listings { listing.held is not none } {
    every listing in listings {
      (if listing.held is some(note) {
        is_left_alone(note, staying) or is_replaced(note, listings)
      })
        and (if listing.outcome is some(:paired(note)) {
          is_left_alone(note, staying) or is_replaced(note, listings)
        })
    }
  }

  // A session that has expired or been lost holds nothing up.
  claim if result {
    any listing in listings { listing.held is not none }
  }

  listings.any(listing => listing.held is not none) and listings.any(listing => {
    (listing.held is some(held) and is_at_risk(held, listings, staying))
      or (listing.outcome is some(:paired(recorded)) and is_at_risk(recorded, listings, staying))
  })
}

// Takes an inventory from every server, including the one that's leaving.
pub fn stragglers(leaving: ServerId, inventories: [Inventory]) -> List<Straggler> {
  staying =
    Set.of(inventories.map(inventory => inventory.from).filter(life => life.server != leaving))
  var by_visit = Map<Visit, List<Listing>>()
  for inventory in inventories {
    for listing in inventory.listings { by_visit.get_or_insert(listing.visit, []).push(listing) }
  }

  by_visit.filter_map((visit, listings) => {
    if not must_wait_for(listings, staying) { return none }
    holder = listings.first_where(listing => listing.held is not none and listing.server != leaving)
    Straggler { visit, nearest: holder?.server }
  })
}
