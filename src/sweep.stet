// Decides, from every server's inventory, which sessions a restart or retirement has to wait for.
// Every function here runs. The terms that their claims use are in sweep/readiness.stet.
part sweep/readiness

import ./cluster { Group, Rack, ServerId }
import ./session { Life, Note, Outcome, Time, Visit }

// A takeover has 2 seconds and a sweep 1, so the inventories of a younger pair's servers may be
// from before they had their copies.
const settling_time = 3s

// What one server knows about one session. `held` describes its unexpired replica.
pub data Listing { visit: Visit, server: ServerId, outcome: Outcome?, held: Held? }
pub data Held { note: Note, expires: Time }
pub data Inventory { from: Life, listings: List<Listing> }

// A session that has to be given a new pair, and the server that's best placed to do it.
pub data Straggler { visit: Visit, nearest: ServerId? }

// `staying` has the present life of each server but those that are leaving.
fn is_at_risk(note: Note, listings: [Listing], staying: Set<Life>) -> Bool {
  claim result == not (is_left_alone(note, staying) or is_replaced(note, listings))

  if staying.has(note.primary) and staying.has(note.buddy) { return false }
  not has_later_outcome(note, listings)
}

fn has_later_outcome(note: Note, listings: [Listing]) -> Bool {
  listings.any(listing => listing.outcome is some(outcome) and outcome.term() > note.term())
}

fn Listing.has_copy(self, now: Time) -> Bool { @held is some(held) and now < held.expires }

// A takeover that broke off leaves its leader with a copy whose pair is young, however old the copy
// is. So a click may have prolonged that since it was listed.
fn Listing.may_have_copy(self, now: Time) -> Bool {
  @held is some(held)
    and (now < held.expires
      or (held.note.primary.server == @server and @outcome != :paired(held.note)))
}

fn is_kept_by(life: Life, listings: [Listing], now: Time) -> Bool {
  listings.any(listing => listing.server == life.server and listing.has_copy(now))
}

// Takes one session's listings. A buddy that has missed a store is left with a copy that expires
// before the primary's.
fn lacks_a_copy(listings: [Listing], now: Time) -> Bool {
  claim if every listing in listings { listing.visit == listings[0].visit } {
    result == any listing in listings { not is_backed_up(listing, listings, now) }
  }

  listings.any(listing => listing.may_have_copy(now)) and listings.any(listing => {
    listing.outcome is some(:paired(note))
      and now >= note.began + settling_time
      and not (is_kept_by(note.primary, listings, now) and is_kept_by(note.buddy, listings, now))
      and not has_later_outcome(note, listings)
  })
}

// Takes one session's listings. A pair that isn't recorded yet counts too, since it may be soon.
fn must_wait_for(listings: [Listing], staying: Set<Life>) -> Bool {
  // A session that anyone holds is passed only if each pair that it has, or is about to have, is
  // made of two servers that are staying up and haven't rebooted since.
  claim if not result and any listing in listings { listing.held is not none } {
    every listing in listings {
      (if listing.held is some(held) {
        is_left_alone(held.note, staying) or is_replaced(held.note, listings)
      })
        and (if listing.outcome is some(:paired(note)) {
          is_left_alone(note, staying) or is_replaced(note, listings)
        })
    }
  }

  // A session that has expired or been lost holds nothing up.
  claim if result {
    any listing in listings { listing.held is not none }
  }

  listings.any(listing => listing.held is not none) and listings.any(listing => {
    (listing.held is some(held) and is_at_risk(held.note, listings, staying))
      or (listing.outcome is some(:paired(recorded)) and is_at_risk(recorded, listings, staying))
  })
}

// Joining the listings first would take another copy of them, at the peak of a large run's memory.
fn group_by_visit(inventories: [Inventory]) -> Map<Visit, List<Listing>> {
  claim is_grouping(result, all_listings(inventories))

  var groups = Map<Visit, List<Listing>>()
  for done, inventory in inventories {
    invariant is_grouping(groups, all_listings(inventories[..done]))

    for at, listing in inventory.listings {
      invariant is_grouping(groups, all_listings(inventories[..done]) + inventory.listings[..at])

      groups.get_or_insert(listing.visit, []).push(listing)
    }
  }

  groups
}

// Takes an inventory from every server that isn't retired, including those that are leaving.
pub fn stragglers(leaving: Group, inventories: [Inventory], now: Time) -> List<Straggler> {
  claim if result.is_empty() { is_ready(leaving, inventories, now) }
  claim if is_ready(leaving, inventories, now) { result.is_empty() }

  staying = Set.of(
    inventories.map(inventory => inventory.from).filter(life => not leaving.has(life.server))
  )
  by_visit = group_by_visit(inventories)

  // Judging each session by its own listings comes to the same as judging them all together.
  prove every life: Life { staying.has(life) == stays(life, leaving, inventories) }

  prove every visit, listings in by_visit {
    every note: Note {
      is_out_of_harm(visit, note, leaving, inventories)
        == (is_left_alone(note, staying) or is_replaced(note, listings))
    }
  }

  prove every _, listings in by_visit {
    if is_clear(leaving, inventories) { not must_wait_for(listings, staying) }
  }

  prove every _, listings in by_visit {
    every listing in listings {
      is_backed_up(listing, listings, now) == is_backed_up(listing, all_listings(inventories), now)
    }
  }

  prove every _, listings in by_visit {
    lacks_a_copy(listings, now)
      == any listing in listings { not is_backed_up(listing, all_listings(inventories), now) }
  }

  by_visit.filter_map((visit, listings) => {
    if not must_wait_for(listings, staying) and not lacks_a_copy(listings, now) { return none }
    holder =
      listings.first_where(listing => listing.held is not none and not leaving.has(listing.server))
    Straggler { visit, nearest: holder?.server }
  })
}

// Whether a sweep clears a rack to restart, once `present` has replaced what its servers answered.
// One that has rebooted since may have lost a copy that no inventory lists.
pub fn is_still_ready(rack: Rack, swept: [Inventory], present: [Inventory], now: Time) -> Bool {
  claim result
    == ((every own in present {
      any answer in swept { answer.from == own.from }
    })
      and is_ready(
        :rack(rack),
        swept.filter(answer => answer.from.server.rack != rack) + present,
        now,
      ))

  if not present.all(own => swept.any(answer => answer.from == own.from)) { return false }
  others = swept.filter(answer => answer.from.server.rack != rack)
  stragglers(:rack(rack), others + present, now).is_empty()
}
