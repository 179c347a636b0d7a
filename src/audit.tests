// Each test here stages a misdeed, to show that the audit would notice it.
import ./messages { Answer }
import ./session { Replica }
import ./testing/bench { is_vote }
import ./testing/samples { add_tea, basket_with, id, replica_of, visit }
import ./testing/scene { Scene }

test "a confirmation needs two racks, apart from a crash in the last 2 seconds" {
  var scene = Scene.new()
  scene.crash("b1")
  scene.bench.now += 1999ms
  scene.tell(scene.showing([add_tea(1)]))
  expect scene.breaches() == []
  scene.bench.now += 1ms
  scene.tell(scene.showing([add_tea(1)]))
  expect scene.breaches() == [:confirmed_early]
}

test "an older basket, a forked one and a missing change are noticed" {
  var scene = Scene.new()
  (answer, click, breach): (Answer, Click, Breach) = each(
    (scene.showing([]), :view, :older_basket),
    (scene.showing([add_tea(2)]), :view, :older_basket),
    (scene.showing([add_tea(1)]), :change(add_tea(2).step), :change_missing),
  )

  scene.tell(answer, click)
  expect scene.breaches().has(breach)
}

test "a repeat may not be applied again under a new id, by the server's fault or the tab's" {
  var scene = Scene.new()
  expect scene.bench.click("a1", 2, add_tea(2).step, none) == "2 tea on a1+b1"
  (click, sent, breaches): (Click, Change, List<Breach>) = each(
    (:change(add_tea(2).step), add_tea(2), []),
    (:resend, add_tea(1), [:applied_twice]),
    (:resend, add_tea(2), [:applied_twice]),
  )

  scene.tell(scene.bench.answers[0], click, sent)
  expect scene.breaches() == breaches
}

test "a confirmation has to keep the session for 30 minutes" {
  var scene = Scene.new()
  lifetime = each(30m - 1ms, 30m, 30m + 1ms)
  scene.tell(scene.showing([add_tea(1)], lifetime))
  expect scene.breaches() == if lifetime == 30m { [] } else { [:wrong_expiry] }
}

test "a good basket may not be reported gone, or come back" {
  var scene = Scene.new()
  scene.tell(:gone)
  scene.tell(scene.showing([add_tea(1)]))
  expect scene.breaches() == [:wrongly_gone, :came_back]
}

test "a copy may not vanish without a crash" {
  var scene = Scene.new()
  scene.wipe("b1")
  expect scene.breaches() == [:copy_dropped]
}

test "a restart needs two copies elsewhere, apart from a crash in the last second" {
  var scene = Scene.new()
  (leaving, since_crash, breaches): (Str, Duration?, List<Breach>) = each(
    ("c1", none, []),
    ("a1", none, [:early_restart]),
    ("c1", 999ms, []),
    ("c1", 1s, [:early_restart]),
  )

  if since_crash is not none { scene.crash("b1") }
  scene.observer.before_departure(
    [id(leaving)],
    :early_restart,
    scene.bench.servers,
    scene.bench.now + (since_crash else 0s),
  )
  expect scene.breaches() == breaches
}

test "a restart may count a copy that expired in the last 3 seconds, but not its own" {
  var scene = Scene.new()
  first_expiry = scene.bench.now + 30m
  scene.bench.now += 1m
  scene.bench.cut_off.add(id("b1"))
  expect scene.bench.click("a1", 2, none, scene.bench.note()) == ""
  scene.observer.observe(visit, scene.bench.servers, scene.bench.now)
  (leaving, since, breaches): (Str, Duration, List<Breach>) = each(
    ("c1", 2999ms, []),
    ("c1", 3s, [:early_restart]),
    ("b1", 1s, [:early_restart]),
    ("a1", 1s, [:early_restart]),
    ("a1", 1m + 1ms, []),
  )

  scene.bench.now = first_expiry + since
  scene.restart(leaving)
  expect scene.breaches() == breaches
}

test "the crash of a superseded copy doesn't excuse a restart" {
  var scene = Scene.new()
  note = scene.bench.note()
  scene.bench.cut_off.add(id("a1"))
  expect scene.bench.click("b1", 2, none, note) == "1 tea on b1+a2"
  scene.crash("a1")
  scene.restart("a2")
  expect scene.breaches() == [:early_restart]
}

test "a server's own crash doesn't excuse its restart" {
  var scene = Scene.new()
  scene.crash("b1")
  scene.restart("b1")
  expect scene.breaches() == [:early_restart]
}

test "servers that restart together can't count on each other's copies, or crashes" {
  var scene = Scene.new()
  if each(true, false) { scene.crash("b1") }
  (leaving, breaches): (Str, List<Breach>) = each(("c1 c2", []), ("b2 b1", [:early_restart]))
  scene.restart(leaving)
  expect scene.breaches() == breaches
}

test "a lost basket holds up no restart, until a second after it has turned up in a late vote" {
  var scene = Scene.new()
  note = scene.bench.note()
  scene.bench.is_slow = is_vote
  expect scene.bench.click("c1", 2, none, note) == ""
  scene.crash("a1")
  scene.crash("b1")
  scene.bench.now += 1500ms
  scene.restart("c2")
  expect scene.breaches() == []

  for letter in scene.bench.delayed {
    scene.bench.servers[letter.to].on_message(letter.from, letter.message, scene.bench.now)
  }

  scene.observer.observe(visit, scene.bench.servers, scene.bench.now)
  expect scene.bench.holders() == "c1"
  (since, breaches): (Duration, List<Breach>) = each((999ms, []), (1s, [:early_restart]))
  scene.bench.now += since
  scene.restart("c2")
  expect scene.breaches() == breaches
}

test "a copy with other changes doesn't count, however many it has" {
  var scene = Scene.new()
  forked = Replica { ..replica_of(scene.bench.note(), 9), basket: basket_with([add_tea(7)]) }
  scene.bench.servers[id("b1")].on_message(id("a1"), :about(visit, :store(forked)), scene.bench.now)
  scene.observer.observe(visit, scene.bench.servers, scene.bench.now)
  expect scene.breaches() == [:copy_dropped]
}
