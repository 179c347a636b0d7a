import ./testing/samples { three_by_two }

pub const quiet = Workload {
  shoppers: 10,
  duration: 2m,
  crashes: 0,
  rack_outages: 0,
  splits: 0,
  restarts: 0,
}

test "a plan has what was asked for, and every server that crashes starts again" (seed: Int) {
  cues = make(Setup { cluster: three_by_two, seed }, Workload { shoppers: 5 })
  expect cues.count(cue => cue.action is :crash(_)) == 12
  expect cues.count(cue => cue.action is :start(_)) == 12
  expect cues.count(cue => cue.action is :split(_)) == 3
  expect cues.count(cue => cue.action is :restart(:server(_))) == 6
  shoppers = cues.filter_map(cue => if cue.action is :click(name, _, _) { name } else { none })
  expect Set.of(shoppers).size == 5
}

test "retirements are of different servers, and are added to the plan that the seed gave" (
  seed: Int,
) {
  setup = Setup { cluster: three_by_two, seed }
  plain = make(setup, Workload { shoppers: 5 })
  cues = make(setup, Workload { shoppers: 5, retirements: 2 })
  expect cues[..plain.size - 1] == plain[..plain.size - 1]
  retired = cues.filter_map(cue => if cue.action is :retire(id) { id } else { none })
  expect retired is [first, second] and first != second
}

test "about half of the servers that retire crash just before" {
  var crashes = 0
  for seed in 1..=400 {
    cues =
      make(Setup { cluster: three_by_two, seed }, Workload { ..quiet, shoppers: 0, retirements: 1 })
    [.., Cue { at, action: :retire(id) }, _] = cues else panic("the retirement is in the plan")
    expect 0s <= at <= quiet.duration
    if cues[0] == Cue { at, action: :crash(id) } { crashes += 1 }
  }

  expect 170 <= crashes <= 230
}
