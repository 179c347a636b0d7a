// Values for the tests of several modules.
import ../basket { Basket, Change, ClickId }
import ../cluster { Cluster, ServerId }
import ../session { Life, Note, Replica, Time, Visit }

pub const three_by_two = Cluster { racks: 3, per_rack: 2 }
pub const visit = Visit { number: 0, began: 0s }

pub fn id(name: Str) -> ServerId { three_by_two.find(name) else panic("no such server") }

pub fn first_life(name: Str) -> Life { Life { server: id(name), boot: 1 } }

pub fn note_of(began: Time, primary: Str, buddy: Str) -> Note {
  (first, second) = (first_life(primary), first_life(buddy))
  if first.server.rack == second.server.rack { panic("a pair needs two racks") }
  Note.new(began, first, second)
}

pub fn add_tea(number: Int) -> Change {
  Change { id: ClickId { tab: 1, number }, step: :add("tea", 1) }
}

pub fn basket_with(changes: [Change]) -> Basket {
  var basket = Basket.new()
  for change in changes { basket.apply(change) }
  basket
}

// Its basket has one tea for each revision.
pub fn replica_of(note: Note, revision: u8) -> Replica {
  var basket = Basket.new()
  for number in 0..revision { basket.apply(add_tea(number)) }
  Replica { note, revision, basket, expires: note.began + 30m }
}
