import ./testing/cues { adds, cue, soon_after }
import ./testing/lull { Shop }
import ./testing/runs { run_plan }
import ./testing/samples { three_by_two, visit }

// Returns the first shopper's latest pair.
pub fn first_pair(finished: World) -> Note {
  finished.shopper(visit).pair else panic("the session has opened")
}

// The servers with an unexpired copy of the session, from a term that none knows to be superseded.
fn World.keepers(self, session: Visit) -> List<ServerId> {
  slots = @servers.filter_map((_, each_server) => copy each_server.slots.get(session))
  recorded = slots.filter_map(slot => slot.outcome?.term())
  @server_ids.filter(each_id => {
    @servers[each_id].slots.get(session) is some(slot)
      and slot.replica is some(held)
      and @now < held.expires
      and recorded.all(term => term <= held.term())
  })
}

test "at the end of a run, the audit agrees with what the servers keep" (
  shop: Shop,
  heals: Bool,
  seed: Int,
) {
  set_time_limit(120s)
  cues = lull.plan(shop.cluster(), seed).filter(planned => heals or planned.action is not :heal)
  finished = run(Setup { cluster: shop.cluster(), seed }, cues, (_, _) => {})
  for session, watch in finished.observer.watches {
    keepers = finished.keepers(session)
    expect (watch.fate(finished.now) == :preserved) == not keepers.is_empty()
    lone = finished.observer.exposures.periods.filter_map(exposure => {
      if exposure.visit == session and exposure.ending == :ongoing { exposure.holder } else { none }
    })

    expect lone == if keepers.size == 1 { keepers } else { [] }
  }
}

// One server is cut off, and clicks have its sessions taken over. Amid those takeovers, two others
// may be cut off in turn, and then crash.
fn broken_takeovers(seed: Int) -> List<Cue> {
  var rng = random.new(seed), cues = List<Cue>()
  servers = rng.sample(three_by_two.servers(), 3)
  for number in 0..200 {
    cues.push(adds(0s, "s{number}"))
    cues.push(cue(soon_after(20s, 60ms, edit rng), :click("s{number}", 1, :view)))
  }

  at = soon_after(22s + 30ms, 60ms, edit rng)
  cues += [cue(19s, :split(servers[..1])), cue(at, :split(servers[1..]))]
  for victim in servers[1..] { cues.push(cue(at + 50ms * rng.below(2), :crash(victim))) }
  if rng.chance(0.4) { cues.push(cue(at, :crash(servers[0]))) }
  cues + [cue(at + 50ms, :split(servers[..1]))]
}

test "a basket that lasts is never said to be lost, and its time on one server is counted" (
  seed: Int,
) {
  set_time_limit(120s)
  trouble = broken_takeovers(seed)
  midway = run_plan(trouble, seed: seed)
  expect midway.now < 2m
  starts = three_by_two.servers().map(each_id => cue(2m + 10s, :start(each_id)))
  finished = run_plan(trouble + [cue(2m, :heal)] + starts, seed: seed)
  expect_no_overlap(finished)
  for session, watch in finished.observer.watches {
    if watch.fate(finished.now) != :preserved { continue }
    periods = finished.observer.exposures.periods.filter(exposure => exposure.visit == session)
    expect periods.all(period => period.ending != :lost)

    // However the copy was judged then, it must be the one that the basket came through on.
    holders = midway.server_ids.filter(each_id => {
      midway.servers[each_id].slots.get(session) is some(slot) and slot.replica is not none
    })

    if holders is [only] {
      expect periods.any(period => period.holder == only and period.from <= midway.now < period.to)
    }
  }
}

test "a basket's periods with one copy never overlap" (shop: Shop, seed: Int) {
  set_time_limit(120s)
  var rng = random.stream(seed, 3)
  cluster = shop.cluster()
  var cues = lull.plan(cluster, seed).filter(planned => planned.action is not :heal)

  // These come as the copies that unanswered clicks kept are expiring, or afterwards.
  cues.push(cue(soon_after(33m, 2m, edit rng), :heal))
  for each_id in rng.sample(cluster.servers(), 2) {
    action: Action = if rng.chance(0.8) { :restart(:server(each_id)) } else { :crash(each_id) }
    cues.push(cue(soon_after(33m, 2m, edit rng), action))
  }

  expect_no_overlap(run(Setup { cluster, seed }, cues, (_, _) => {}))
}

fn expect_no_overlap(finished: World) {
  var counted_until = Map<Visit, Time>()
  for period in finished.observer.exposures.periods {
    expect (counted_until.get(period.visit) else 0s) <= period.from <= period.to
    counted_until[period.visit] = period.to
  }
}
