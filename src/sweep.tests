import ./testing/samples { id, note_of, three_by_two, visit }

const first = note_of(1s, "a1", "b1")
const second = note_of(2s, "b1", "c1")

fn listing(name: Str, recorded: Note?, held: Note?, expires: Time = 30m) -> Listing {
  Listing {
    visit,
    server: id(name),
    outcome: recorded.map(note => Outcome.paired(note)),
    held: held.map(note => Held { note, expires }),
  }
}

fn inventories_of(listings: [Listing], rebooted: Str = "") -> List<Inventory> {
  three_by_two.servers().map(server => Inventory {
    from: Life { server, boot: if "{server}" == rebooted { 2 } else { 1 } },
    listings: listings.filter(each_listing => each_listing.server == server),
  })
}

fn waits(leaving: Str, listings: [Listing], rebooted: Str = "", now: Time = 1m) -> Bool {
  not stragglers(:server(id(leaving)), inventories_of(listings, rebooted), now).is_empty()
}

test "a restart waits for a session that its server holds" {
  listings = [listing("a1", first, first), listing("b1", first, first)]
  expect waits("a1", listings) and waits("b1", listings) and not waits("c1", listings)
}

test "a restart waits for another server's session that has one copy" {
  expect waits("c2", [listing("a1", first, first), listing("b1", first, none)], rebooted: "b1")
}

test "a restart waits while a session is moving off its server, or onto it" {
  listings = [listing("a1", first, first), listing("b1", first, second)]
  expect waits("a1", listings) and waits("c1", listings)
}

test "a restart doesn't wait for a superseded replica, or for a session that nobody holds" {
  moved = [
    listing("a1", first, first),
    listing("b1", second, second),
    listing("c1", second, second),
  ]
  expect not waits("a1", moved)
  expect not waits("a1", [listing("a1", first, none), listing("b1", first, none)])
}

test "a restart waits from when one copy of a pair expires until the other does" {
  listings = [listing("a1", first, first, 40m), listing("b1", first, first, 30m)]
  now = each(30m - 1ms, 30m, 40m - 1ms, 40m)
  expect waits("c1", listings, now: now) == (30m <= now < 40m)
  expect waits("c1", [listings[0], listing("b1", each(first, none), none)])
}

test "a restart doesn't wait for a pair that may have formed since one of the inventories was taken" {
  age = each(2999ms, 3s)
  expect waits("c1", [listing("a1", first, first)], now: first.began + age) == (age == 3s)
}

test "a rack waits for a session on any of its servers, which a holder elsewhere is to move" {
  pair = note_of(1s, "a2", "b1")
  inventories = inventories_of([listing("a2", pair, pair), listing("b1", pair, pair)])
  expect stragglers(:rack(0), inventories, 1m) == [Straggler { visit, nearest: id("b1") }]
  expect stragglers(:rack(1), inventories, 1m) == [Straggler { visit, nearest: id("a2") }]
  expect stragglers(:rack(2), inventories, 1m) == []
}

test "a rack isn't ready if one of its servers has taken a copy or rebooted since the sweep" {
  settled = [listing("b1", second, second), listing("c1", second, second)]
  (taken, rebooted, is_ready): (Note?, Str, Bool) = each(
    (none, "", true),
    (first, "", true),  // That pair has been replaced.
    (note_of(3s, "b1", "a2"), "", false),
    (none, "a2", false),
  )

  present = inventories_of([listing("a2", none, taken)], rebooted)
  expect is_still_ready(0, inventories_of(settled), present[..2], 1m) == is_ready
}
