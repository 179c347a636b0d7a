// A bench with an observer, which is told whatever the test stages.
import ../audit { Breach }
import ../basket { Change, ClickId }
import ../messages { Answer, Confirmation, Reply, Request }
import ../observer { Observer }
import ../tab { Click }
import ./bench { Bench, with_one_tea }
import ./samples { add_tea, basket_with, id, note_of, visit }

pub data Scene { bench: Bench, observer: Observer, clicks: Int = 0 }

// a1 and b1 hold a basket with 1 tea, which has been confirmed.
pub fn Scene.new() -> Scene {
  var (bench, _) = with_one_tea()
  var scene = Scene { bench, observer: Observer.new() }
  scene.tell(scene.bench.answers[0], :change(add_tea(1).step))
  scene
}

// The shopper clicks, the tab sends `change`, and the answer comes at once.
pub fn Scene.tell(edit self, take answer: Answer, click: Click = :view, change: Change? = none) {
  @clicks += 1
  click_id = ClickId { tab: 1, number: @clicks }
  @observer.on_click(
    click,
    Request { visit, id: click_id, made: @bench.now, change, note: none },
    @bench.now,
  )
  @observer.on_reply(Reply { visit, id: click_id, answer }, @bench.servers, @bench.now)
}

pub fn Scene.crash(edit self, name: Str) {
  @observer.before_crash(@bench.servers[id(name)], @bench.now)
  @wipe(name)
}

pub fn Scene.wipe(edit self, name: Str) {
  @bench.reboot(name)
  @observer.observe_all(@bench.servers, @bench.now)
}

pub fn Scene.restart(edit self, names: Str) {
  @observer.before_departure(names.words().map(id), :early_restart, @bench.servers, @bench.now)
}

pub fn Scene.breaches(self) -> List<Breach> {
  @observer.audit.violations.map(violation => violation.breach)
}

pub fn Scene.showing(self, changes: [Change], lifetime: Duration = 30m) -> Answer {
  basket = basket_with(changes)
  :confirmed(Confirmation { note: note_of(1s, "a1", "b1"), basket, expires: @bench.now + lifetime })
}
