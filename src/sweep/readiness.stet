// What it means for the shop to be ready for a departure. All of this is for claims, and none of it
// runs. Its time limits are NOTES.md's, and not the code's.
part of sweep

// No session has a pair that the departure would break, or that already lacks a copy.
pub spec fn is_ready(leaving: Group, inventories: [Inventory], now: Time) -> Bool {
  listings = all_listings(inventories)
  is_clear(leaving, inventories)
    and every listing in listings { is_backed_up(listing, listings, now) }
}

spec fn all_listings(inventories: [Inventory]) -> [Listing] {
  inventories.flat_map(inventory => inventory.listings)
}

// In each session that anyone holds, every pair that's held or recorded has either been replaced,
// or is made of two servers that stay.
spec fn is_clear(leaving: Group, inventories: [Inventory]) -> Bool {
  listings = all_listings(inventories)
  every listing in listings {
    if any holder in listings { holder.visit == listing.visit and holder.held is not none } {
      (if listing.held is some(held) {
        is_out_of_harm(listing.visit, held.note, leaving, inventories)
      })
        and (if listing.outcome is some(:paired(note)) {
          is_out_of_harm(listing.visit, note, leaving, inventories)
        })
    }
  }
}

spec fn is_out_of_harm(visit: Visit, note: Note, leaving: Group, inventories: [Inventory]) -> Bool {
  (stays(note.primary, leaving, inventories) and stays(note.buddy, leaving, inventories))
    or is_superseded(visit, note, all_listings(inventories))
}

// Whether the server answered the sweep without having rebooted, and isn't leaving.
spec fn stays(life: Life, leaving: Group, inventories: [Inventory]) -> Bool {
  not leaving.has(life.server) and any inventory in inventories { inventory.from == life }
}

spec fn is_superseded(visit: Visit, note: Note, listings: [Listing]) -> Bool {
  any later in listings {
    later.visit == visit and later.outcome is some(outcome) and outcome.term() > note.term()
  }
}

// In an unexpired session, a recorded pair has either been replaced, or is under 3 seconds old, or
// has an unexpired copy on both its servers.
spec fn is_backed_up(listing: Listing, listings: [Listing], now: Time) -> Bool {
  visit = listing.visit
  if listing.outcome is some(:paired(note)) and may_be_unexpired(visit, listings, now) {
    is_superseded(visit, note, listings)
      or now < note.began + 3s
      or (is_on(note.primary.server, visit, listings, now)
        and is_on(note.buddy.server, visit, listings, now))
  }
}

spec fn may_be_unexpired(visit: Visit, listings: [Listing], now: Time) -> Bool {
  any listing in listings {
    lists_copy(listing, visit, now) or lists_unfinished_takeover(listing, visit)
  }
}

spec fn is_on(server: ServerId, visit: Visit, listings: [Listing], now: Time) -> Bool {
  any listing in listings { listing.server == server and lists_copy(listing, visit, now) }
}

spec fn lists_copy(listing: Listing, visit: Visit, now: Time) -> Bool {
  listing.visit == visit and listing.held is some(held) and now < held.expires
}

spec fn lists_unfinished_takeover(listing: Listing, visit: Visit) -> Bool {
  listing.visit == visit
    and listing.held is some(held)
    and held.note.primary.server == listing.server
    and listing.outcome != :paired(held.note)
}

// This and `is_replaced` are the two halves of `is_out_of_harm`, as they are for one session that's
// judged by itself. `staying` has the present life of each server but those that are leaving.
spec fn is_left_alone(note: Note, staying: Set<Life>) -> Bool {
  staying.has(note.primary) and staying.has(note.buddy)
}

// Takes one session's listings.
spec fn is_replaced(note: Note, listings: [Listing]) -> Bool {
  any listing in listings {
    listing.outcome is some(outcome) and outcome.term() > note.term()
  }
}

// `groups` has each of these listings under its own visit, and has no others.
spec fn is_grouping(groups: Map<Visit, List<Listing>>, listings: [Listing]) -> Bool {
  (every visit, group in groups {
    every listing in group { listing.visit == visit and listings.has(listing) }
  })
    and every listing in listings {
      groups.get(listing.visit) is some(group) and group.has(listing)
    }
}
