// One browser tab. It has its own note, which only its own answers bring up to date, and it sends
// one click at a time until that's answered.
import random
import ./basket { Change, ClickId, Step }
import ./cluster { ServerId }
import ./messages { Reply, Request }
import ./session { Note, Time, Visit }

const reply_timeout = 1s
const pause_after_refusal = 200ms
pub const give_up_after = 30s

pub type Click =
  | change(Step)
  | view
  | resend  // goes back to the last form, and submits it again with the note that it had

type Sending { request: Request, tries: Int, due: Time }

pub type Tab {
  visit: Visit,
  number: Int,
  pub readonly note: Note?,
  clicks_sent: Int = 0,
  queued: Deque<Click> = Deque(),
  last_form: Request? = none,
  sending: Sending? = none,
}

pub type Move = begin(Click, Request) | send(to: ServerId, Request) | give_up(Request)

pub fn Tab.new(visit: Visit, number: Int, note: Note?) -> Tab { Tab { visit, number, note } }

pub fn Tab.click(edit self, click: Click) { @queued.push_back(click) }

// When `next_move` will next have something to do, if no reply comes first.
pub fn Tab.due(self) -> Time? { @sending?.due }

// Call this until it returns none. `servers` are those that aren't retired.
pub fn Tab.next_move(edit self, servers: [ServerId], edit rng: random.Rng, now: Time) -> Move? {
  edit sending = @sending else {
    click = try @queued.pop_front()
    return :begin(click, @begin(click, now))
  }

  if now < sending.due { return none }
  request = copy sending.request
  if now >= request.made + give_up_after {
    @sending = none
    return :give_up(request)
  }

  to = hinted_server(request.note, sending.tries, servers) else servers[rng.below(servers.size)]
  sending.tries += 1
  sending.due = now + reply_timeout
  :send(to, request)
}

// The primary gets two tries, so that one lost message doesn't move the session. Every fourth try
// goes to any server, since both of those on an old note may be down. If both are retired, all do.
fn hinted_server(note: Note?, tries: Int, servers: [ServerId]) -> ServerId? {
  (primary, buddy) = ((try note).primary.server, (try note).buddy.server)
  if not servers.has(primary) and not servers.has(buddy) { return none }
  match tries % 4 {
    0 | 1 => primary
    2 => buddy
    else => none
  }
}

fn Tab.begin(edit self, click: Click, now: Time) -> Request {
  @clicks_sent += 1
  id = ClickId { tab: @number, number: @clicks_sent }
  look = Request { visit: @visit, id, made: now, change: none, note: @note }
  request = match click {
    :change(step) => Request { ..look, change: Change { id, step } }
    :view => look
    :resend => Request { ..@last_form else look, id, made: now }
  }

  if request.change is not none { @last_form = request }
  @sending = Sending { request, tries: 0, due: now }
  request
}

// Returns the request that this reply finishes, if it finishes one.
pub fn Tab.on_reply(edit self, reply: Reply, now: Time) -> Request? {
  edit sending = try @sending
  if reply.id != sending.request.id { return none }
  match reply.answer {
    :moved(note) => {
      if sending.request.note is some(known) and known.term() >= note.term() { return none }
      sending.request.note = note
      sending.tries = 0
      sending.due = now
      return none
    }
    :elsewhere => {
      sending.due = min(sending.due, now + pause_after_refusal)
      return none
    }
    :confirmed(confirmation) => @note = confirmation.note
    :gone => {}
  }

  @sending.take()?.request
}
