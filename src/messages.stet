// What browsers and servers send. Any of it may be lost, repeated, delayed or reordered.
import ./basket { Basket, Change, ClickId }
import ./cluster { ServerId }
import ./peers { Heartbeat }
import ./session { Note, Outcome, Replica, Term, Time, Visit }
import ./sweep { Inventory }
import ./takeover { Vote }

// A request with no change just asks to see the basket. A form that's submitted again is a new
// click, but carries the first one's change. `made` is when the tab first sent the click.
pub data Request { visit: Visit, id: ClickId, made: Time, change: Change?, note: Note? }
pub data Reply { visit: Visit, id: ClickId, answer: Answer }

pub type Answer =
  | confirmed(Confirmation)
  | moved(Note)  // the request's note is stale, and this one is newer
  | elsewhere    // try another server
  | gone         // the session has expired or been lost

pub data Confirmation { note: Note, basket: Basket, expires: Time }

pub type Message =
  | about(Visit, SessionMessage)
  | heartbeat(Heartbeat)
  | sweep(round_began: Time)  // asks for an inventory, before a planned restart or retirement
  | inventory(round_began: Time, Inventory)

// The first six are three questions, each with its answer.
pub type SessionMessage =
  | canvass(Term)
  | vote(Term, Vote)
  | store(Replica)
  | stored(Term, revision: Int)
  | record(Outcome)
  | recorded(Term)
  | rehome(round_began: Time)  // asks the server to take the session over

// What a server asks of the world around it.
pub type Effect =
  | send(to: ServerId, Message)
  | reply(Reply)
  | depart  // the server's planned restart or retirement may go ahead now
  // So may its rack's restart, unless the others there have taken something on since these lists.
  | rack_swept(List<Inventory>)
  // For the log: a takeover has finished. A rescue names the pair that it took over from.
  | settled(Visit, Outcome, rescued: Term?)
