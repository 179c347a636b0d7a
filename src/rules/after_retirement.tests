// Rule 12: a retired server's sessions get new pairs at once, whatever is waiting in the queue.
import random
import server/scenarios
import ../cluster { Cluster, ServerId }
import ../main { last_line_of_story, play, two_teas }
import ../plan { Action, Cue, Setup }
import ../server { has_job, has_won }
import ../session { Time }
import ../testing/bench { is_inventory, is_recorded, is_store, is_stored, is_vote, with_one_tea }
import ../testing/cues { adds, cue, soon_after }
import ../testing/runs { run_plan }
import ../testing/samples { id, three_by_two, visit }
import ../world { first_pair }

// A takeover is three round trips of at most 40 milliseconds, and may have to yield to another.
const takeover_time = 200ms

test "a retired primary's session is rescued at once, and a retired buddy is replaced at once" {
  var (bench, _) = with_one_tea()
  (name, holders, rescuers): (Str, Str, List<ServerId>) =
    each(("a1", "a2 b1", [id("b1")]), ("b1", "a1 b2", []))
  bench.retire(name)
  expect bench.holders() == holders and bench.rescuers == rescuers
}

test "a retired primary's session is rescued in time for its buddy's crash" with scenarios {
  cues = "{two_teas}; 10s crash b1; 12200ms retire b1; 13s crash a2; 20s start a2; 30s ann/1 view"
  expect play(cues, "--racks 2") == """
         0.067s  b1 opens ann's session, with a2 as buddy
         0.091s  ann/1 add 2 tea: confirmed by b1+a2, basket: 2 tea
        10.000s  b1 crashes
        12.200s  b1 is retired
        12.280s  a2 rescues ann's session, with b2 as buddy
        13.000s  a2 crashes
        20.000s  a2 is up, with no baskets
        21.156s  b2 is promoted for ann's session, with a1 as buddy
        30.000s  ann/1 view: its note is stale, and says b1+a2
        32.008s  a2 redirects ann/1 to b2+a1
        32.051s  ann/1 view: confirmed by b2+a1, basket: 2 tea

    Basket       ann, preserved: 2 tea

    Shop         4 servers on 2 racks, seed 1, 1m32.051s simulated
    Baskets      1 preserved (1 through a crash), 0 expired, 0 lost, 0 never confirmed
    Clicks       2 confirmed, 0 found the basket gone, 0 unanswered
    Stale notes  1 click carried one, 1 redirect sent
    New pairs    2 by promoting the backup, 0 otherwise
    Rescues      1
    One copy     2 periods, 10.352s in all
                 ann on b2: 8.107s from 13.000s, until it had a new buddy
                 ann on a2: 2.245s from 10.000s, until it had a new buddy
    Machines     2 crashes, 0 planned restarts, retired: b1
    Messages     653 sent, 0 lost, 0 duplicated, 0 delayed
    Rules        all held

    """
}

test "a retired buddy is replaced in time for its primary's crash" with scenarios {
  cues = "{two_teas}; 10s crash c2; 12s retire c2; 12500ms crash a1; 20s start a1; 30s ann/1 view"
  expect play(cues) == """
         0.091s  a1 opens ann's session, with c2 as buddy
         0.132s  ann/1 add 2 tea: confirmed by a1+c2, basket: 2 tea
        10.000s  c2 crashes
        12.000s  c2 is retired
        12.056s  a1 keeps ann's session, with b1 as buddy
        12.500s  a1 crashes
        20.000s  a1 is up, with no baskets
        21.168s  b1 is promoted for ann's session, with a1 as buddy
        30.000s  ann/1 view: its note is stale, and says a1+c2
        30.017s  a1 redirects ann/1 to b1+a1
        30.080s  ann/1 view: confirmed by b1+a1, basket: 2 tea

    Basket       ann, preserved: 2 tea

    Shop         6 servers on 3 racks, seed 1, 1m30.080s simulated
    Baskets      1 preserved (1 through a crash), 0 expired, 0 lost, 0 never confirmed
    Clicks       2 confirmed, 0 found the basket gone, 0 unanswered
    Stale notes  1 click carried one, 1 redirect sent
    New pairs    1 by promoting the backup, 1 otherwise
    Rescues      0
    One copy     2 periods, 10.676s in all
                 ann on b1: 8.646s from 12.500s, until it had a new buddy
                 ann on a1: 2.030s from 10.000s, until it had a new buddy
    Machines     2 crashes, 0 planned restarts, retired: c2
    Messages     1,954 sent, 0 lost, 0 duplicated, 0 delayed
    Rules        all held

    """
}

test "a session that expired just before its primary retired isn't rescued" {
  var (bench, note) = with_one_tea()
  bench.wait(30m - 1ms)
  bench.retire("a1")
  expect bench.holders() == "b1" and bench.servers[id("b1")].slots[visit].promised == note.term()
}

test "a change that was with a retired buddy is confirmed by another, and not by its late word" {
  var (bench, note) = with_one_tea()
  bench.is_slow = is_stored
  expect bench.click("a1", 2, :add("jam", 1), note) == ""
  bench.retire("b1")
  bench.release(2)
  expect bench.answered() == "1 tea, 1 jam on a1+b2"
}

test "a takeover that had chosen a retired buddy starts again with another" {
  var (bench, note) = with_one_tea()
  bench.is_slow = each(is_store, is_stored, is_recorded)
  expect bench.click("c1", 2, none, note) == ""
  bench.is_slow = is_inventory
  bench.retire("a1")
  bench.release(9)
  expect bench.click("c1", 2, none, note) == "1 tea on c1+a2"
}

test "a rescue doesn't wait for a takeover that the retired server had begun" {
  var (bench, _) = with_one_tea()
  bench.now += 1ms
  bench.is_slow = is_store
  bench.rehome("a1", bench.now)
  bench.release(0)
  bench.retire("a1")
  expect bench.rescuers == [id("b1")]
}

test "a buddy that's waiting to restart rescues the session, and then hands it on" {
  var (bench, _) = with_one_tea()
  bench.plan_departure(:server(id("b1")))
  bench.retire("a1")
  expect bench.rescuers == [id("b1")]
  bench.wait(2s)
  expect bench.holders() == "a2 b2" and bench.cleared.has(id("b1"))
}

test "a primary that waits to restart replaces a retired buddy at once" with scenarios {
  restart = each("restart a1", "restart rack a")
  stdout = play(
    "{two_teas}; 10s crash c2; 10s {restart}; 12s retire c2; 12500ms crash a1; 20s start a1; 30s ann/1 view"
  )
  expect stdout.cut_text("a1 crashes").0.contains("a1 keeps ann's session")
  expect last_line_of_story(stdout).ends_with(", basket: 2 tea")
}

test "a rescue doesn't wait for the only possible buddy to stop waiting to restart" with scenarios {
  crash_at = each(12_700ms, 13s)
  stdout = play(
    "{two_teas}; 10s crash b1; 10s restart b2; 12200ms retire b1; {crash_at.ms()}ms crash a2; 20s start a2; 30s ann/1 view",
    "--racks 2",
  )
  expect stdout.cut_text("a2 crashes").0.contains("a2 rescues ann's session")
  expect last_line_of_story(stdout).ends_with(", basket: 2 tea")
}

test "a retired primary's session is rescued onto a server that's waiting to restart"
    with scenarios {
  cues = "{two_teas}; 10s crash b1; 10s restart b2; 12200ms retire b1; 13s crash a2; "
    + "20s start a2; 30s ann/1 view"
  expect play(cues, "--racks 2") == """
         0.067s  b1 opens ann's session, with a2 as buddy
         0.091s  ann/1 add 2 tea: confirmed by b1+a2, basket: 2 tea
        10.000s  b1 crashes
        10.000s  a restart of b2 is planned
        12.200s  b1 is retired
        12.273s  a2 rescues ann's session, with b2 as buddy
        13.000s  a2 crashes
        20.000s  a2 is up, with no baskets
        21.163s  b2 is promoted for ann's session, with a1 as buddy
        30.000s  ann/1 view: its note is stale, and says b1+a2
        32.004s  a2 redirects ann/1 to b2+a1
        32.026s  ann/1 view: confirmed by b2+a1, basket: 2 tea

    Basket       ann, preserved: 2 tea

    Shop         4 servers on 2 racks, seed 1, 1m32.026s simulated
    Baskets      1 preserved (1 through a crash), 0 expired, 0 lost, 0 never confirmed
    Clicks       2 confirmed, 0 found the basket gone, 0 unanswered
    Stale notes  1 click carried one, 1 redirect sent
    New pairs    2 by promoting the backup, 0 otherwise
    Rescues      1
    One copy     2 periods, 10.353s in all
                 ann on b2: 8.108s from 13.000s, until it had a new buddy
                 ann on a2: 2.245s from 10.000s, until it had a new buddy
    Machines     2 crashes, 0 planned restarts, retired: b1, still waiting: b2
    Messages     992 sent, 0 lost, 0 duplicated, 0 delayed
    Rules        all held

    """
}

test "a new pair after a retirement doesn't wait for a sweep's takeover that's stuck" {
  var (bench, _) = with_one_tea()
  bench.is_slow = each(is_vote, is_store, is_stored)
  bench.plan_departure(:server(id("a1")))
  bench.wait(200ms)
  expect has_job(bench.servers[id("b1")])
  bench.release(0)
  bench.retire("a1")
  expect bench.holders() == "a2 b1" and has_won(bench.servers[id("b1")])
}

test "the sweep that a retirement lets start doesn't get in the way of its rescues" (seed: Int) {
  pair = first_pair(run_plan([adds(0s, "ann")], seed: seed))
  dead = pair.primary.server
  restarting = each(three_by_two.servers().filter(each_id => each_id != dead))
  trouble = [cue(5s, :crash(dead)), cue(6s, :restart(:server(restarting))), cue(20s, :retire(dead))]
  finished = run_plan(trouble + [adds(0s, "ann")], seed: seed)
  expect finished.tally.rescues == 1 and finished.tally.restarts == 1
}

test "a waiting restart or retirement never delays the new pairs that follow a retirement" (
  seed: Int,
) {
  var rng = random.stream(seed, 3), cues = List<Cue>()
  cluster = Cluster { racks: rng.between(2, 3), per_rack: u8(rng.between(2, 3)) }
  [victim, absent] = rng.sample(cluster.servers(), 2) else panic("two were asked for")
  for number in 0..30 { cues.push(adds(0s, "s{number}")) }

  waiting = cluster.servers()[rng.below(cluster.size())]
  departure: Action = match rng.below(3) {
    0 if cluster.size() > 4 => :retire(waiting)
    1 => :restart(:rack(waiting.rack))
    else => :restart(:server(waiting))
  }

  // A third server may be cut off in the middle of the sweep, if that leaves a majority.
  is_cut_off = cluster.size() > 4 and rng.chance(0.7)
  cut_at = soon_after(10s, 300ms, edit rng)
  if is_cut_off { cues.push(Cue { at: cut_at, action: :split([absent]) }) }
  crash_at = cut_at + takeover_time
  retire_at = soon_after(crash_at, 4s, edit rng)
  cues += [
    Cue { at: if rng.chance(0.7) { 10s } else { crash_at }, action: departure },
    Cue { at: crash_at, action: :crash(victim) },
    Cue { at: retire_at, action: :retire(victim) },
  ]

  var pairs = Map<Text, List<Text>>(), due: Time? = none, has_left = false
  finished = world.run(Setup { cluster, seed }, cues, (at, line) => {
    if due is some(limit) and at > limit { return }
    if line == "{victim} is retired" {
      due = at + takeover_time
    } else if line.ends_with(" planned restart") or line.ends_with(" is retired") {
      has_left = true
    } else if line.words().list() is [primary, .., shopper, "session,", "with", buddy, "as", _] {
      pairs[shopper] = [primary, buddy]
    }
  })

  expect pairs.size == 30 and finished.observer.audit.violations == []
  for _, pair in pairs {
    expect has_left or not pair.has("{victim}") or (is_cut_off and pair.has("{absent}"))
  }
}
