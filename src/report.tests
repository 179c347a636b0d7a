// Works the report's numbers out again from a run's story, which the user can read too.
import server/scenarios
import ./cluster { Cluster }
import ./main { play }
import ./network { Faults }
import ./plan { Setup }
import ./random_plan { Workload }
import ./session { Time }
import ./testing/cues { cue, cues_of, misdeed }
import ./testing/runs { Run }
import ./testing/samples { note_of, three_by_two, visit }

type TabNumber = Int where 0 <= it <= 2
type Turn = add(TabNumber) | resend(TabNumber) | reboot(u8) | restart(u8)
type Turns = List<Turn> where it.size <= 12

// Each turn has 20 seconds to itself, so the story's order is the order in which things were known.
fn script_of(turns: [Turn], cluster: Cluster) -> Text {
  servers = cluster.servers()
  var text = ""
  for number, turn in turns {
    at = "{20 * number}s"
    text += match turn {
      :add(tab) => "{at} ann/{tab} add 1 tea\n"
      :resend(tab) => "{at} ann/{tab} resend\n"
      :reboot(n) =>
        "{at} crash {servers[n % servers.size]}\n{at}1s start {servers[n % servers.size]}\n"
      :restart(n) => "{at} restart {servers[n % servers.size]}\n"
    }
  }

  text
}

fn troubled(seed: Int) -> Run {
  faults = Faults { loss: 20, duplicate: 10, delay: 5 }
  setup = Setup { cluster: three_by_two, faults, seed }
  workload = Workload { shoppers: 20, duration: 3m, crashes: 6, restarts: 4 }
  Run.new(setup, random_plan.make(setup, workload))
}

test "the counts agree with the story" (seed: Int) {
  set_time_limit(120s)
  run = troubled(seed)
  expect run.numbers("Clicks")
    == [run.count(": confirmed by"), run.count("basket is gone"), run.count("gives up")]
  expect run.numbers("Stale notes") == [run.count("is stale"), run.count(" redirects ")]
  expect run.numbers("New pairs")
    == [run.count(" is promoted "), run.count(" keeps ") + run.count(" takes over ")]
  expect run.numbers("Machines") == [run.count(" crashes"), run.count(" goes down ")]

  (planned, done) = (run.times(" is planned"), run.times(" goes down "))
  if List.filled_by(done.size, turn => done[turn] - planned[turn]).max() is some(longest) {
    expect run.row("Machines").contains("(longest wait {clock(longest)})")
  }

  traffic = run.world.network.traffic
  expect run.numbers("Messages")
    == [traffic.sent, traffic.lost, traffic.duplicated, traffic.delayed]
}

test "the counts agree with the story in a run with rescues and retirements" (seed: Int) {
  set_time_limit(120s)
  setup = Setup { cluster: three_by_two, faults: Faults { loss: 10 }, seed, rescue_after: 5s }
  workload = Workload { shoppers: 20, duration: 3m, crashes: 3, restarts: 2, retirements: 2 }
  run = Run.new(setup, random_plan.make(setup, workload))
  rescues = run.count(" rescues ")
  expect run.numbers("Rescues") == [rescues]
  expect run.numbers("New pairs")
    == [run.count(" is promoted ") + rescues, run.count(" keeps ") + run.count(" takes over ")]
  expect run.numbers("Machines") == [run.count(" crashes"), run.count(" goes down ")]
  retired = run.story.filter_map(told => copy told.line.strip_suffix(" is retired"))
  expect retired.size == 2 and run.row("Machines").ends_with("retired: {retired.join(" ")}")
}

test "the longest wait for a restart needn't be the first or the last" {
  run = Run.of_script("0s restart a1; 1m crash b1; 1m restart a2; 1m30s start b1; 2m restart c1")
  [first, second, third] = run.times(" goes down ") else panic("all three restart")
  expect first < 1s and second > 1m + 30s and third < 2m + 1s
  expect run.row("Machines") == "1 crash, 3 planned restarts (longest wait {clock(second - 1m)})"
}

test "a new pair of the same two servers makes a note stale" {
  text = "0s ann/1 view\n1s ann/1 view\n2s crash a1\n3s start a1\n9s ann/1 view\n10s ann/1 view"
  run = Run.of_script(text, Cluster { racks: 2, per_rack: 1 })
  expect run.count("confirmed by b1+a1") == 4 and run.times("is stale, and says b1+a1") == [9s]
  expect run.row("Stale notes") == "1 click carried one, 0 redirects sent"
}

test "a click is stale just if a new pair has formed since its note was given" (
  turns: Turns,
  is_small: Bool,
) {
  cluster = if is_small { Cluster { racks: 2, per_rack: 1 } } else { three_by_two }
  run = Run.of_script(script_of(turns, cluster), cluster)
  pairings = run.times("'s session, with")

  // When each tab was given its note, and the note that's in its last form.
  var notes = Map<Int, Time?>(), forms = Map<Int, Time?>(), stale = List<Time>()
  for number, turn in turns {
    :add(tab) | :resend(tab) = turn else continue
    at = 20s * number
    own = notes.get(tab) else notes.values().filter_map(given => given).max()
    if turn is :add(_) { forms[tab] = own }
    if (forms.get(tab) else own) is some(given) and pairings.any(time => given < time < at) {
      stale.push(at)
    }

    notes[tab] =
      run.times(": confirmed by").first_where(time => time > at) else panic("it's confirmed")
  }

  expect run.times("is stale") == stale and run.numbers("Stale notes")[0] == stale.size
}

test "each fate is counted, and so is each basket that came through a crash" {
  var text = "0s old/1 view\n0s older/1 view\n0s oldest/1 view\n"
  for name in ["ann", "bo"] { text += "31m {name}/1 view\n" }
  for server in three_by_two.servers() { text += "32m crash {server}\n33m start {server}\n" }
  text += "32m1s unlucky/1 view\n34m cy/1 view\n"
  for turn, server in three_by_two.servers() {
    text += "35m{turn * 20}s crash {server}\n35m{turn * 20 + 1}s start {server}\n"
  }

  for name in ["di", "ed", "flo"] { text += "38m {name}/1 view\n" }
  run = Run.of_script(text)
  expect run.row("Baskets")
    == "4 preserved (1 through a crash), 3 expired, 2 lost, 1 never confirmed"
}

test "periods with one copy are added up, and the three longest are listed first" {
  var text = "0s ann/1 view\n"
  for turn, seconds in [20, 40, 10, 50, 30] {
    text += "{turn + 1}m crash b1\n{turn + 1}m{seconds}s start b1\n"
  }

  run = Run.of_script(text, Cluster { racks: 2, per_rack: 1 })
  expect exposures(run.world) == """
    One copy     5 periods, 2m30.903s in all
                 ann on a1: 50.176s from 4m00.000s, until it had a new buddy
                 ann on a1: 40.194s from 2m00.000s, until it had a new buddy
                 ann on a1: 30.192s from 5m00.000s, until it had a new buddy
                 and 2 more, none longer

    """
}

test "the list of periods is cut short only if there are more than three" {
  (crashes, ending) = each(
    (0, "One copy     never\n"),
    (3, "until it had a new buddy\n"),
    (4, "and 1 more, none longer\n"),
  )
  var text = "0s ann/1 view\n"
  for turn in 0..crashes { text += "{turn + 1}m crash b1\n{turn + 1}m1s start b1\n" }
  expect exposures(Run.of_script(text, Cluster { racks: 2, per_rack: 1 }).world).ends_with(ending)
}

test "late word of an earlier pair changes no count" {
  late = misdeed("b1", :settled(visit, :paired(note_of(0s, "b1", "c1")), none))
  cues = cues_of("1s ann/1 view") + [cue(9s, late)]
  expect Run.new(Setup { cluster: three_by_two }, cues).numbers("New pairs") == [0, 0]
}

test "retired servers are listed in the order they went, and their waits aren't a restart's" {
  run = Run.of_script("1s crash c1; 1s retire a1; 1m retire c1")
  expect run.row("Machines") == "1 crash, 0 planned restarts, retired: c1 a1"
}

test "the report shows a lost basket, a lone copy and a restart that has to wait" with scenarios {
  cues = "0s ann/1 add 1 tea; 5s crash a1; 6s restart b2"
  lone = play(cues)
  expect lone.contains("ann on c2: 1m01.000s from 5.000s, until the run ended\n")
  expect lone.contains("1 crash, 0 planned restarts, still waiting: b2\n")
  lost = play("{cues}; 9s crash c2")
  expect lost.contains("ann, lost: 1 tea\n") and lost.contains("0 expired, 1 lost")
  expect lost.contains("ann on c2: 4.000s from 5.000s, until it was lost\n")
}
