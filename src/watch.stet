// What can be seen of one session from outside the servers: what its shopper has been promised, and
// which of its copies count. It shares none of the servers' decisions.
//
// A copy counts if it's unexpired, has every confirmed change, and isn't superseded: no server has
// recorded a later pair. It stays usable until a majority has recorded a later outcome.
import ./basket { Basket, Change }
import ./cluster { ServerId }
import ./messages { Confirmation }
import ./server { Server }
import ./session { Replica, Term, Time, Visit }

pub type Servers = Map<ServerId, Server>

// A server's copy of a session, its pair's term, and when it expires.
pub data Holding { server: ServerId, term: Term, expires: Time }

// A replica that a crash destroyed.
pub data Wreck { at: Time, server: ServerId, replica: Replica }

// A session's copies at one moment, longest-lasting first.
pub data Census {
  counted: List<Holding>,
  usable: List<Holding>,  // those, and any superseded ones that a takeover may yet go on from
  has_turned_up: Bool,    // some count now, and none did before
  is_lost: Bool,          // none counts, and not because the session expired
}

// Copies expire while nobody is looking, and not always together.
pub type Expiry = one_left(survivor: ServerId, expired: Holding) | none_left(at: Time)

pub type Fate = preserved | expired | lost | never_confirmed

pub type Watch {
  pub readonly visit: Visit,
  pub readonly basket: Basket = Basket.new(),  // the fullest that has been confirmed
  expires: Time? = none,                       // none until something is confirmed
  latest_pair: Term? = none,                   // the latest that any server has recorded
  pub readonly wrecks: List<Wreck> = [],
  counted: List<Holding> = [],         // from the last census
  pub readonly is_lost: Bool = false,  // so is this
}

pub fn Watch.new(visit: Visit) -> Watch { Watch { visit } }

// Whether a confirmation has told the shopper that the session would last until now.
pub fn Watch.is_promised(self, now: Time) -> Bool { @expires is some(expires) and now < expires }

// A click that wasn't confirmed can keep a session for longer than that.
pub fn Watch.is_live(self, now: Time) -> Bool {
  @is_promised(now) or @counted.any(holding => now < holding.expires)
}

pub fn Watch.fate(self, now: Time) -> Fate {
  if @expires is none { return :never_confirmed }
  if @is_lost { :lost } else if @is_live(now) { :preserved } else { :expired }
}

pub fn Watch.was_hit_by_crash(self) -> Bool { not @wrecks.is_empty() }

// Whether the replica counts for as long as it's unexpired.
pub fn Watch.counts(self, replica: Replica) -> Bool {
  not @is_superseded(replica.term()) and @is_whole(replica)
}

fn Watch.is_usable(self, replica: Replica, servers: Servers) -> Bool {
  is_ruled_out = @is_superseded(replica.term())
    and servers.size
      < 2 * servers.count((_, witness) => {
        witness.slots.get(@visit) is some(slot)
          and slot.outcome is some(outcome)
          and outcome.term() > replica.term()
      })

  not is_ruled_out and @is_whole(replica)
}

fn Watch.is_superseded(self, term: Term) -> Bool { @latest_pair is some(latest) and term < latest }

fn Watch.is_whole(self, replica: Replica) -> Bool {
  begins_with(replica.basket.changes, @basket.changes)
}

pub fn begins_with(changes: [Change], start: [Change]) -> Bool {
  changes.first_items(start.size) == start
}

// Returns the session's unexpired replicas that are wanted.
pub fn Watch.holdings(
  self,
  servers: Servers,
  now: Time,
  is_wanted: fn(Replica) -> Bool,
) -> List<Holding> {
  servers.filter_map((id, holder) => {
    replica = try (try holder.slots.get(@visit)).replica
    if now >= replica.expires or not is_wanted(replica) { return none }
    Holding { server: id, term: replica.term(), expires: replica.expires }
  })
}

pub fn Watch.note_confirmation(edit self, told: Confirmation, now: Time) {
  if told.basket.changes.size > @basket.changes.size { @basket = told.basket }
  @expires = max(@expires else now, told.expires)
}

pub fn Watch.note_wreck(edit self, take wreck: Wreck) { @wrecks.push(wreck) }

// Returns the expiries since the last call, so that each is noted just once.
pub fn Watch.take_expiries(edit self, now: Time) -> List<Expiry> {
  var expiries = List<Expiry>()
  if @counted is [last, other, ..] and other.expires <= now and other.expires < last.expires {
    expiries.push(:one_left(last.server, other))
  }

  if @counted is [last, ..] and last.expires <= now { expiries.push(:none_left(last.expires)) }
  @counted.retain(holding => now < holding.expires)
  expiries
}

// Looks at every server, and returns none until something has been confirmed. Call `take_expiries`
// before this, and `accept` after.
pub fn Watch.take_census(edit self, servers: Servers, now: Time) -> Census? {
  for _, witness in servers {
    if witness.slots.get(@visit) is some(slot) and slot.outcome is some(:paired(note)) {
      @latest_pair = max(@latest_pair else note.term(), note.term())
    }
  }

  if @expires is none { return none }
  var usable = @holdings(servers, now, replica => @is_usable(replica, servers))
  usable.sort_by(holding => -holding.expires)
  counted = usable.filter(holding => not @is_superseded(holding.term))
  has_turned_up = @counted.is_empty() and not counted.is_empty()
  is_lost = counted.is_empty() and (@is_lost or @is_promised(now) or @has_just_crashed(now))
  Census { counted, usable, has_turned_up, is_lost }
}

fn Watch.has_just_crashed(self, now: Time) -> Bool {
  @wrecks.last() is some(wreck) and wreck.at == now and @counts(wreck.replica)
}

pub fn Watch.accept(edit self, take census: Census) {
  @is_lost = census.is_lost
  @counted = census.counted
}
