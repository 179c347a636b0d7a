// What servers and browsers say about a shopping session.
import ./basket { Basket }
import ./cluster { ServerId }

// The time since the simulation began.
pub type Time = Duration

// A session expires once it has gone this long without a request.
pub const idle_limit = 30m

// A pair serves for this long at most, and then has to start a new term. That bounds how long a
// term's replicas can live, so that servers know when they can forget it.
pub const term_limit = 30m

// The browser makes this up, so that a first request that's sent twice opens just one session.
pub data Visit { number: Int, began: Time }

// Names one attempt to take a session over. A later term overrules an earlier one.
pub data Term { began: Time, leader: ServerId }

pub Term is Ordered

// One run of a server, from a boot to the next. Its memory lasts only that long.
pub data Life { server: ServerId, boot: Int }

// Names the two servers that hold a session during a term. Browsers carry one as a hint.
pub type Note { pub readonly began: Time, pub readonly primary: Life, pub readonly buddy: Life }
  // A buddy is never on its primary's rack.
  claim @primary.server.rack != @buddy.server.rack

pub fn Note.new(began: Time, primary: Life, buddy: Life) -> Note {
  proved require primary.server.rack != buddy.server.rack

  Note { began, primary, buddy }
}

pub fn Note.term(self) -> Term { Term { began: @began, leader: @primary.server } }

pub Note is Shown {
  fn text(self) -> Text { "{@primary.server}+{@buddy.server}" }
}

// One server's copy of a session. Within a term, each revision extends the one before it. Two
// copies of a revision may expire at different times, if a click reached only one of them.
pub data Replica { note: Note, revision: Int, basket: Basket, expires: Time }

pub fn Replica.term(self) -> Term { @note.term() }

// For claims: it's the same as `other`, except that it may expire later.
pub spec fn Replica.prolongs(self, other: Replica) -> Bool {
  @note == other.note
    and @revision == other.revision
    and @basket == other.basket
    and @expires >= other.expires
}

// How a takeover ended: with a new pair, or with the finding that no basket is left.
pub type Outcome = paired(Note) | closed(Term)

pub fn Outcome.term(self) -> Term {
  match self {
    :paired(note) => note.term()
    :closed(term) => term
  }
}
