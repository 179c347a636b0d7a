import ./basket { Basket }
import ./messages { Answer, Confirmation }
import ./testing/samples { id, note_of, three_by_two, visit }

const first = note_of(1s, "a1", "b1")
const second = note_of(2s, "b2", "c1")
const whole_shop = three_by_two.servers()

// Returns where the tab sends at this time, and what. Of the whole shop, its dice choose c2.
fn Tab.sent(edit self, now: Time, servers: [ServerId] = whole_shop) -> (Text, Request)? {
  var rng = random.new(10)
  while @next_move(servers, edit rng, now) is some(move) {
    if move is :send(to, request) { return ("{to}", request) }
  }

  none
}

fn Tab.tell(edit self, number: Int, answer: Answer, now: Time = 0s) -> Bool {
  @on_reply(Reply { visit: @visit, id: ClickId { tab: 1, number }, answer }, now) is not none
}

fn confirmed(note: Note) -> Answer {
  :confirmed(Confirmation { note, basket: Basket.new(), expires: 30m })
}

fn adding_tea() -> Tab {
  var tab = Tab.new(visit, 1, first)
  tab.click(:change(:add("tea", 1)))
  tab
}

test "an unanswered click goes to the primary, the buddy and any server, for 30 seconds" {
  var tab = adding_tea(), route = List<Text>(), requests = List<Request>()
  for half_seconds in 0..100 {
    (to, request) = tab.sent(500ms * half_seconds) else continue
    route.push(to)
    requests.push_unique(request)
  }

  expect route[..5].join(" ") == "a1 a1 b1 c2 a1" and route.size == 30
  expect requests.size == 1 and tab.due() is none
}

test "a newer note is followed at once, and an older one is ignored" {
  var tab = adding_tea()
  expect tab.sent(0s) is some(("a1", _))
  expect not tab.tell(1, :moved(second))
  expect tab.sent(0s) is some(("b2", _))
  expect not tab.tell(1, :moved(first))
  expect tab.sent(0s) is none
}

test "clicks go one at a time, and a late reply doesn't finish the next" {
  var tab = adding_tea()
  tab.click(:view)
  expect tab.sent(0s) is not none and tab.sent(0s) is none
  expect tab.tell(1, confirmed(second))
  expect tab.sent(0s) is some(("b2", request)) and request.change is none
  expect not tab.tell(1, confirmed(first)) and tab.tell(2, :gone)
}

test "a form that's sent again has the same change and its old note" {
  var tab = adding_tea()
  some((_, original)) = tab.sent(0s) else panic("the click is sent")
  expect tab.tell(1, confirmed(second))
  tab.click(:resend)
  expect tab.sent(1s) is some(("a1", again)) and again.change == original.change
  expect not tab.tell(1, confirmed(second))
}

test "a tab ignores a note that names only retired servers" {
  var tab = adding_tea()
  for seconds in 0..4 { expect tab.sent(1s * seconds, [id("c1")]) is some(("c1", _)) }
}

test "a click's repeats say when it was made, and a form that's sent again is a new click" {
  var tab = adding_tea()
  expect tab.sent(5s)?.1.made == 5s and tab.sent(6s)?.1.made == 5s
  expect tab.tell(1, confirmed(first))
  tab.click(:resend)
  expect tab.sent(9s)?.1.made == 9s
}
