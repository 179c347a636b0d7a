// Servers wired together by hand, so that a test decides what is delivered and when.
import ../basket { Change, ClickId, Step }
import ../cluster { Cluster, Group, ServerId }
import ../messages { Answer, Message, Request }
import ../server { Server, tick_interval }
import ../session { Note, Time }
import ./samples { id, three_by_two, visit }

pub data Letter { from: ServerId, to: ServerId, message: Message }

pub data Bench {
  servers: Map<ServerId, Server>,
  now: Time = 1s,
  // What's sent to or from these servers is set aside in `delayed`.
  cut_off: Set<ServerId> = Set(),
  is_slow: fn(Message) -> Bool = nothing,  // So are these messages.
  delayed: List<Letter> = [],
  answers: List<Answer> = [],
  cleared: Set<ServerId> = Set(),  // the servers that have said they may go down
  rescuers: List<ServerId> = [],   // the servers that have said they finished a rescue
}

// These are for `is_slow`.
fn nothing(_message: Message) -> Bool { false }
pub fn is_canvass(message: Message) -> Bool { message is :about(_, :canvass(_)) }
pub fn is_vote(message: Message) -> Bool { message is :about(_, :vote(_, _)) }
pub fn is_store(message: Message) -> Bool { message is :about(_, :store(_)) }
pub fn is_stored(message: Message) -> Bool { message is :about(_, :stored(_, _)) }
pub fn is_record(message: Message) -> Bool { message is :about(_, :record(_)) }
pub fn is_recorded(message: Message) -> Bool { message is :about(_, :recorded(_)) }
pub fn is_inventory(message: Message) -> Bool { message is :inventory(_, _) }
pub fn is_not_heartbeat(message: Message) -> Bool { message is not :heartbeat(_) }

pub fn Bench.new(cluster: Cluster = three_by_two, rescue_after: Duration? = none) -> Bench {
  Bench {
    servers: Map.of(
      cluster.servers(),
      each_id => (each_id, Server.new(cluster, each_id, rescue_after)),
    ),
  }
}

// Delivers messages, in the order that they were sent, until there are no more.
pub fn Bench.settle(edit self) {
  loop {
    var letters = List<Letter>()
    for from, edit sender in @servers {
      for effect in sender.take_effects() {
        match effect {
          :send(to, message) => letters.push(Letter { from, to, message })
          :reply(reply) => @answers.push(reply.answer)
          :depart | :rack_swept(_) => _ = @cleared.add(from)
          :settled(_, _, rescued) => if rescued is not none { @rescuers.push(from) }
        }
      }
    }

    if letters.is_empty() { return }
    for letter in letters { @deliver(letter) }
  }
}

fn Bench.deliver(edit self, letter: Letter) {
  if @cut_off.has(letter.from) or @cut_off.has(letter.to) or @is_slow(letter.message) {
    @delayed.push(letter)
  } else if edit @servers.get(letter.to) is some(recipient) {
    recipient.on_message(letter.from, letter.message, @now)
  }
}

// Mends the network, and delivers the first `count` of the messages that were set aside.
pub fn Bench.release(edit self, count: Size) {
  @cut_off.clear()
  @is_slow = nothing
  for letter in replace(edit @delayed, []).first_items(count) { @deliver(letter) }
  @settle()
}

pub fn Bench.wait(edit self, duration: Duration) {
  end = @now + duration
  while @now < end {
    @now = min(@now + tick_interval, end)
    for _, edit each_server in @servers { each_server.tick(@now) }
    @settle()
  }
}

pub fn Bench.reboot(edit self, name: Str) { @servers[id(name)] = @servers[id(name)].rebooted(@now) }

pub fn Bench.plan_departure(edit self, group: Group) {
  for each_id, edit each_server in @servers {
    if group.has(each_id) { each_server.plan_departure(group) }
  }
}

// Takes a server away, and tells the others. Its messages that were set aside are still on the way.
pub fn Bench.retire(edit self, name: Str) {
  @now += 1ms
  @servers.retain((each_id, _) => each_id != id(name))
  for _, edit each_server in @servers { each_server.on_retirement(id(name), @now) }
  @settle()
}

// Has a sweep ask this server to take the session over.
pub fn Bench.rehome(edit self, name: Str, round_began: Time) {
  @servers[id(name)].on_message(id("c2"), :about(visit, :rehome(round_began)), @now)
  @settle()
}

// Sends a click to a server, and returns its answer if that comes at once.
pub fn Bench.click(edit self, name: Str, number: Int, step: Step?, note: Note?) -> Text {
  @now += 1ms
  @answers.clear()
  click_id = ClickId { tab: 1, number }
  change = step.map(each_step => Change { id: click_id, step: each_step })
  request = Request { visit, id: click_id, made: @now, change, note }
  @servers[id(name)].on_request(request, @now)
  @settle()
  @answered()
}

pub fn Bench.answered(self) -> Text {
  @answers
    .map(answer => match answer {
      :confirmed(confirmation) => "{confirmation.basket} on {confirmation.note}"
      :moved(note) => "moved to {note}"
      :elsewhere => "elsewhere"
      :gone => "gone"
    })
    .join("; ")
}

// Returns the note that came with the last answer.
pub fn Bench.note(self) -> Note {
  match @answers.last() {
    some(:confirmed(confirmation)) => confirmation.note
    some(:moved(note)) => note
    else => panic("the last answer had no note")
  }
}

pub fn Bench.holders(self) -> Text {
  @servers
    .filter_map((each_id, holder) => {
      _ = try (try holder.slots.get(visit)).replica
      "{each_id}"
    })
    .join(" ")
}

pub fn Bench.expiry_on(self, name: Str) -> Time? {
  @servers[id(name)].slots[visit].replica?.expires
}

// Returns a shop where a1 and b1 hold a basket with 1 tea, and the note that says so.
pub fn with_one_tea(rescue_after: Duration? = none) -> (Bench, Note) {
  var bench = Bench.new(rescue_after: rescue_after)
  expect bench.click("a1", 1, :add("tea", 1), none) == "1 tea on a1+b1"
  note = bench.note()
  (bench, note)
}

// A click at 20 minutes has reached a1, but never b1, whose copy still expires at 30.
pub fn with_missed_store() -> Bench {
  var (bench, note) = with_one_tea()
  bench.wait(20m)
  bench.cut_off.add(id("a1"))
  bench.wait(10s)
  expect bench.click("a1", 2, none, note) == ""
  bench.wait(2s)
  expect bench.answered() == "elsewhere"
  bench
}
