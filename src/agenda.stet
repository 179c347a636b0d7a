// The simulation's future: events in order of time, and in the order they were added within that.
import ./session { Time }

type Entry<T> { at: Time, serial: Int, event: T }
pub type Agenda<T> { entries: Heap<Entry<T>>, added: Int }

pub fn Agenda.new<T>() -> Agenda<T> { Agenda { entries: Heap(), added: 0 } }

fn is_sooner<T>(a: Entry<T>, b: Entry<T>) -> Bool { (a.at, a.serial) < (b.at, b.serial) }

pub fn Agenda.add(edit self, at: Time, take event: T) {
  @entries.push(Entry { at, serial: @added, event }, is_sooner)
  @added += 1
}

// Removes the next event, unless it comes after `end`.
pub fn Agenda.next(edit self, end: Time) -> (Time, T)? {
  if (try @entries.peek()).at > end { return none }
  Entry { at, event, .. } = take try @entries.pop(is_sooner)
  (at, event)
}

test "events come by time, and ties in the order they were added" {
  var agenda = Agenda.new<Int>()
  for number, at in [2s, 1s, 2s, 3s] { agenda.add(at, number) }
  for expected in [(1s, 1), (2s, 0), (2s, 2)] { expect agenda.next(2s) == expected }
  expect agenda.next(2s) is none and agenda.next(3s) == (3s, 3)
}
