// The running of a plan. The helpers lend the tests in rules/ a look at the world's private fields.
import ./testing/runs { Run }
import ./testing/samples { visit }

// Returns the first shopper's latest pair.
pub fn first_pair(finished: World) -> Note {
  finished.shopper(visit).pair else panic("the session has opened")
}

// The servers with an unexpired copy of the session, from a term that none knows to be superseded.
pub fn keepers_of(finished: World, session: Visit) -> List<ServerId> {
  slots = finished.servers.filter_map((_, each_server) => copy each_server.slots.get(session))
  recorded = slots.filter_map(slot => slot.outcome?.term())
  finished.server_ids.filter(each_id => {
    finished.servers[each_id].slots.get(session) is some(slot)
      and slot.replica is some(held)
      and finished.now < held.expires
      and recorded.all(term => term <= held.term())
  })
}

// The servers with any copy of the session.
pub fn holders_of(finished: World, session: Visit) -> List<ServerId> {
  finished.server_ids.filter(each_id => {
    finished.servers[each_id].slots.get(session) is some(slot) and slot.replica is not none
  })
}

test "a server that's down can't crash again, and splits are told" {
  run = Run.of_script("1s crash a1; 2s crash a1; 3s split b1 c2; 4s heal")
  expect run.lines()
    == "a1 crashes; a1 is already down; the network parts b1 c2 from the other servers; the network is whole"
  expect run.row("Machines") == "1 crash, 0 planned restarts"
}

test "a run ends a minute after its last cue, finished click, planned restart or retirement" {
  expect Run.of_script("").world.now == 1m and Run.of_script("5s wait").world.now == 1m + 5s
  (text, last_deed) = each(
    ("5s ann/1 view", "confirmed"),
    ("5s restart a1", "goes down"),
    ("5s retire a1", "is retired"),
  )
  run = Run.of_script(text)
  expect run.times(last_deed) == [run.world.now - 1m]
}

test "a tab's next click goes as soon as the last is answered" {
  confirmed = Run.of_script("0s ann/1 view; 5s ann/1 view; 5s ann/1 view").times("confirmed")
  expect confirmed is [_, _, last] and last <= 5s + 20ms * 8
}
