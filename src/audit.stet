// Watches the whole shop, as no server can, and checks the rules in NOTES.md as things happen. It
// looks at what the servers hold and what browsers are told, and shares none of their decisions.
import ./basket { Basket, Change, ClickId }
import ./cluster { ServerId }
import ./exposure { Exposures }
import ./messages { Confirmation, Reply, Request }
import ./server { Server }
import ./session { Replica, Term, Time, Visit }
import ./tab { Click }

pub type Servers = Map<ServerId, Server>

// A server can't be blamed for a crash that's too recent for it to have heard of.
const confirmation_blind_spot = 2s
const restart_blind_spot = 1s

// Nor for a copy that expired while its sweep, or a takeover just before that, was under way.
const expiry_blind_spot = 3s

// The audit has its own figure, so that it doesn't take the servers' word for when a session ends.
const session_length = 30m

pub table Breach   | message: Str {
  confirmed_early  | "a change was confirmed before two racks held it"
  change_missing   | "a change was confirmed, but isn't in the basket"
  older_basket     | "an older or a different basket was shown"
  applied_twice    | "a change was applied twice, or was never made"
  early_restart    | "a planned restart left fewer than two copies"
  early_retirement | "a running server retired, and left fewer than two copies"
  copy_dropped     | "a copy went missing without a crash"
  wrong_expiry     | "a session wasn't kept for 30 minutes from its request"
  wrongly_gone     | "a good basket was reported gone"
  came_back        | "a basket came back after it was reported gone"
}

pub data Violation { at: Time, visit: Visit, breach: Breach }

pub type Fate = preserved | expired | lost | never_confirmed

// How things stood when a click was made.
type Asked { at: Time, change: Change?, confirmed_changes: Size, was_gone: Bool }

// A replica that a crash destroyed.
type Wreck { at: Time, server: ServerId, replica: Replica }

// A server's copy of a session, its pair's term, and when it expires.
pub data Holding { server: ServerId, term: Term, expires: Time }

// A session's copies at one moment, longest-lasting first.
pub data Census {
  counted: List<Holding>,
  usable: List<Holding>,  // those, and any superseded ones that a takeover may yet go on from
  has_turned_up: Bool,    // some count now, and none did before
  is_lost: Bool,
}

// Copies expire while nobody is looking, and not always together.
pub type Expiry = one_left(survivor: ServerId, expired: Holding) | none_left(at: Time)

pub type Watch {
  pub readonly basket: Basket = Basket.new(),  // the fullest that has been confirmed
  expires: Time? = none,  // none until something is confirmed
  latest_pair: Term? = none,  // the latest that any server has recorded
  counted: List<Holding> = [],  // the copies that counted when last seen, longest-lasting first
  outlasted: Holding? = none,  // the latest copy to expire and leave just one
  asked: Map<ClickId, Asked> = Map(),
  unconfirmed: List<Change> = [],  // the changes that the shopper has made and `basket` lacks
  wrecks: List<Wreck> = [],
  is_lost: Bool = false,
  found_again: Time? = none,  // when a message on its way last brought a lost basket back
  is_told_gone: Bool = false,
}

pub type Audit {
  pub readonly watches: Map<Visit, Watch> = Map(),
  pub readonly exposures: Exposures = Exposures.new(),
  pub readonly violations: List<Violation> = [],
}

pub fn Audit.new() -> Audit { Audit {} }

// Whether a confirmation has told the shopper that the session would last until now.
fn Watch.is_promised(self, now: Time) -> Bool { @expires is some(expires) and now < expires }

// A click that wasn't confirmed can keep a session for longer than that.
fn Watch.is_live(self, now: Time) -> Bool {
  @is_promised(now) or @counted.any(holding => now < holding.expires)
}

fn Watch.is_superseded(self, term: Term) -> Bool { @latest_pair is some(latest) and term < latest }

fn Watch.is_whole(self, replica: Replica) -> Bool {
  begins_with(replica.basket.changes, @basket.changes)
}

// Whether the replica has every confirmed change, and hasn't been superseded.
fn Watch.counts(self, replica: Replica) -> Bool {
  not @is_superseded(replica.term()) and @is_whole(replica)
}

// A takeover may go on from a superseded replica, until a majority has recorded a later outcome.
fn Watch.is_usable(self, replica: Replica, visit: Visit, servers: Servers) -> Bool {
  is_ruled_out = @is_superseded(replica.term())
    and servers.size
      < 2 * servers.count((_, witness) => {
        witness.slots.get(visit) is some(slot)
          and slot.outcome is some(outcome)
          and outcome.term() > replica.term()
      })

  not is_ruled_out and @is_whole(replica)
}

pub fn Watch.fate(self, now: Time) -> Fate {
  if @expires is none { return :never_confirmed }
  if @is_lost { :lost } else if @is_live(now) { :preserved } else { :expired }
}

pub fn Watch.was_hit_by_crash(self) -> Bool { not @wrecks.is_empty() }

// Returns the session's unexpired replicas that are wanted.
fn holdings(
  visit: Visit,
  servers: Servers,
  now: Time,
  is_wanted: fn(Replica) -> Bool,
) -> List<Holding> {
  servers.filter_map((id, holder) => {
    replica = try (try holder.slots.get(visit)).replica
    if now >= replica.expires or not is_wanted(replica) { return none }
    Holding { server: id, term: replica.term(), expires: replica.expires }
  })
}

fn spans_two_racks(held: [Holding], wrecks: [Wreck], is_excused: fn(Wreck) -> Bool) -> Bool {
  if held.any(holding => holding.server.rack != held[0].server.rack) { return true }
  racks = held.map(holding => holding.server.rack)
    + wrecks.filter_map(wreck => if is_excused(wreck) { wreck.server.rack } else { none })
  racks.any(rack => rack != racks[0])
}

// Lists each breach once for a session, however long it lasts.
fn Audit.check(edit self, is_kept: Bool, breach: Breach, visit: Visit, now: Time) {
  if is_kept or @violations.any(known => known.visit == visit and known.breach == breach) { return }
  @violations.push(Violation { at: now, visit, breach })
}

// Takes what the shopper did, as well as what the tab made of it. Only the first says whether
// there's a new change, since a tab that gave a repeat a new id would get it applied twice.
pub fn Audit.on_click(edit self, click: Click, request: Request, now: Time) {
  edit watch = @watches.get_or_insert(request.visit, Watch {})
  made: Change? = if click is :change(step) { Change { id: request.id, step } } else { none }
  if made is some(change) { watch.unconfirmed.push(change) }
  watch.asked[request.id] = Asked {
    at: now,
    change: made else request.change,
    confirmed_changes: watch.basket.changes.size,
    was_gone: watch.is_told_gone,
  }
}

// Call this as a server sends a reply, whether or not it arrives.
pub fn Audit.on_reply(edit self, reply: Reply, servers: Servers, now: Time) {
  @observe(reply.visit, servers, now)
  match reply.answer {
    :confirmed(confirmation) => {
      @check_confirmation(reply, confirmation, servers, now)
      @advance_basket(reply.visit, confirmation.basket, now)
      edit watch = @watches[reply.visit]
      watch.expires = max(watch.expires else now, confirmation.expires)
      watch.found_again = none
      @observe(reply.visit, servers, now)
    }
    :gone => {
      edit watch = @watches[reply.visit]
      watch.is_told_gone = true
      @check(watch.is_lost or not watch.is_live(now), :wrongly_gone, reply.visit, now)
    }
    :moved(_) | :elsewhere => {}
  }
}

fn Audit.check_confirmation(
  edit self,
  reply: Reply,
  told: Confirmation,
  servers: Servers,
  now: Time,
) {
  watch = @watches[reply.visit]
  asked = watch.asked[reply.id]
  shown = told.basket.changes
  held = holdings(reply.visit, servers, now, replica => begins_with(replica.basket.changes, shown))
  is_held_twice = spans_two_racks(held, watch.wrecks, wreck => {
    now - wreck.at < confirmation_blind_spot and begins_with(wreck.replica.basket.changes, shown)
  })

  is_same_history =
    begins_with(shown, watch.basket.changes) or begins_with(watch.basket.changes, shown)
  is_fresh = is_same_history and shown.size >= asked.confirmed_changes
  has_change = if asked.change is some(change) { shown.has(change) } else { true }
  is_on_time = asked.at + session_length <= told.expires <= now + session_length
  was_gone = asked.was_gone
  @check(is_held_twice, :confirmed_early, reply.visit, now)
  @check(is_fresh, :older_basket, reply.visit, now)
  @check(has_change, :change_missing, reply.visit, now)
  @check(is_on_time, :wrong_expiry, reply.visit, now)
  @check(not was_gone, :came_back, reply.visit, now)
}

// Each change that the shopper made pays for one place in the basket, and no more.
fn Audit.advance_basket(edit self, visit: Visit, shown: Basket, now: Time) {
  edit watch = @watches[visit]
  known = watch.basket.changes.size
  if shown.changes.size <= known { return }
  watch.basket = shown
  for change in shown.changes[known..] {
    place = @watches[visit].unconfirmed.find(change)
    if place is some(at) { _ = @watches[visit].unconfirmed.remove(at) }
    @check(place is not none, :applied_twice, visit, now)
  }
}

fn begins_with(changes: [Change], start: [Change]) -> Bool {
  changes.first_items(start.size) == start
}

// Call this just before a server loses its memory in a crash, and `observe_all` after.
pub fn Audit.before_crash(edit self, victim: Server, now: Time) {
  for visit, slot in victim.slots {
    if slot.replica is some(replica) and now < replica.expires {
      @watches[visit].wrecks.push(Wreck { at: now, server: victim.life.server, replica })
    }
  }
}

// Call this just before servers go down for a planned restart or retirement, and `observe_all`
// after. `breach` is what to report if they go too soon.
pub fn Audit.before_departure(
  edit self,
  leaving: [ServerId],
  breach: Breach,
  servers: Servers,
  now: Time,
) {
  for visit in @watches.keys() { @note_expiries(visit, now) }
  unready = @watches.filter_map((visit, watch) => {
    if not watch.is_live(now) or watch.is_lost { return none }
    if watch.found_again is some(at) and now - at < restart_blind_spot { return none }
    var held = holdings(visit, servers, now, replica => watch.counts(replica))
    if watch.outlasted is some(other) and now - other.expires < expiry_blind_spot {
      held.push(other)
    }

    held.retain(holding => not leaving.has(holding.server))
    is_ready = spans_two_racks(held, watch.wrecks, wreck => {
      now - wreck.at < restart_blind_spot
        and not leaving.has(wreck.server)
        and watch.counts(wreck.replica)
    })

    if is_ready { none } else { visit }
  })

  for visit in unready { @check(false, breach, visit, now) }
}

pub fn Audit.observe_all(edit self, servers: Servers, now: Time) {
  for visit in @watches.keys() { @observe(visit, servers, now) }
}

// Counts the session's copies. Call this whenever a server may have changed what it holds.
pub fn Audit.observe(edit self, visit: Visit, servers: Servers, now: Time) {
  @note_expiries(visit, now)
  edit watch = @watches[visit]
  watch.note_latest_pair(visit, servers)
  census = watch.census(visit, servers, now) else return
  @exposures.on_census(visit, census, now)
  is_accounted_for = not watch.is_promised(now)
    or spans_two_racks(census.counted, watch.wrecks, wreck => watch.counts(wreck.replica))
  if watch.is_lost and census.has_turned_up { watch.found_again = now }
  watch.accept(census)
  @check(is_accounted_for, :copy_dropped, visit, now)
}

fn Audit.note_expiries(edit self, visit: Visit, now: Time) {
  edit watch = @watches[visit]
  for expiry in watch.take_expiries(now) {
    if expiry is :one_left(_, expired) { watch.outlasted = expired }
    @exposures.on_expiry(visit, expiry)
  }
}

pub fn Audit.finish(edit self, servers: Servers, now: Time) {
  @observe_all(servers, now)
  for visit, _ in @watches { @exposures.end(visit, :ongoing, now) }
}

// Returns the expiries since the last call, each just once.
fn Watch.take_expiries(edit self, now: Time) -> List<Expiry> {
  var expiries = List<Expiry>()
  if @counted is [last, other, ..] and other.expires <= now and other.expires < last.expires {
    expiries.push(:one_left(last.server, other))
  }

  if @counted is [last, ..] and last.expires <= now { expiries.push(:none_left(last.expires)) }
  @counted.retain(holding => now < holding.expires)
  expiries
}

fn Watch.note_latest_pair(edit self, visit: Visit, servers: Servers) {
  for _, witness in servers {
    if witness.slots.get(visit) is some(slot) and slot.outcome is some(:paired(note)) {
      @latest_pair = max(@latest_pair else note.term(), note.term())
    }
  }
}

// Returns none until something has been confirmed.
fn Watch.census(self, visit: Visit, servers: Servers, now: Time) -> Census? {
  if @expires is none { return none }
  var usable = holdings(visit, servers, now, replica => @is_usable(replica, visit, servers))
  usable.sort_by(holding => -holding.expires)
  counted = usable.filter(holding => not @is_superseded(holding.term))
  has_turned_up = @counted.is_empty() and not counted.is_empty()
  is_lost = counted.is_empty() and (@is_lost or @is_promised(now) or @has_just_crashed(now))
  Census { counted, usable, has_turned_up, is_lost }
}

fn Watch.has_just_crashed(self, now: Time) -> Bool {
  @wrecks.last() is some(wreck) and wreck.at == now and @counts(wreck.replica)
}

fn Watch.accept(edit self, take census: Census) {
  @is_lost = census.is_lost
  @counted = census.counted
}
