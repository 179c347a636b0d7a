// Watches the whole shop, as no server can, and checks the rules in NOTES.md as things happen. It
// looks at what the servers hold and what browsers are told, and shares none of their decisions.
import ./basket { Basket, Change, ClickId }
import ./cluster { ServerId }
import ./messages { Confirmation, Reply, Request }
import ./server { Server }
import ./session { Replica, Term, Time, Visit }
import ./tab { Click }

pub type Servers = Map<ServerId, Server>

// A server can't be blamed for a crash that's too recent for it to have heard of.
const confirmation_blind_spot = 2s
const restart_blind_spot = 1s

// Nor for a copy that expired while its sweep, or a takeover just before that, was under way.
const expiry_blind_spot = 3s

// The audit has its own figure, so that it doesn't take the servers' word for when a session ends.
const session_length = 30m

pub table Breach   | message: Str {
  confirmed_early  | "a change was confirmed before two racks held it"
  change_missing   | "a change was confirmed, but isn't in the basket"
  older_basket     | "an older or a different basket was shown"
  applied_twice    | "a change was applied twice, or was never made"
  early_restart    | "a planned restart left fewer than two copies"
  early_retirement | "a running server retired, and left fewer than two copies"
  copy_dropped     | "a copy went missing without a crash"
  wrong_expiry     | "a session wasn't kept for 30 minutes from its request"
  wrongly_gone     | "a good basket was reported gone"
  came_back        | "a basket came back after it was reported gone"
}

pub data Violation { at: Time, visit: Visit, breach: Breach }

// A time during which a session had only one copy.
pub data Exposure { visit: Visit, holder: ServerId, from: Time, to: Time, ending: Ending }
pub type Ending = repaired | lost | expired | ongoing

pub type Fate = preserved | expired | lost | never_confirmed

// How things stood when a click was made.
type Asked { at: Time, change: Change?, confirmed_changes: Size, was_gone: Bool }

// A replica that a crash destroyed.
type Wreck { at: Time, server: ServerId, replica: Replica }

// A server's copy of a session, its pair's term, and when it expires.
type Holding { server: ServerId, term: Term, expires: Time }

// What's needed to correct a session's periods, if it turns up after it seemed to have no copy. It
// may have been in a message, or in a copy that was replaced by a takeover that never finished.
type Hindsight {
  doubled_until: Time? = none,  // when it last had two usable copies, or will have
  doubted_since: Time? = none,  // since when the copies that count may not have been all there is
  is_back: Bool = false,  // it has turned up, and the usable copies count until the doubt is over
}

pub type Watch {
  pub readonly basket: Basket = Basket.new(),  // the fullest that has been confirmed
  expires: Time? = none,  // none until something is confirmed
  latest_pair: Term? = none,  // the latest that any server has recorded
  holdings: List<Holding> = [],  // the copies that counted when last seen, longest-lasting first
  outlasted: Holding? = none,  // the latest copy to expire and leave just one
  asked: Map<ClickId, Asked> = Map(),
  unconfirmed: List<Change> = [],  // the changes that the shopper has made and `basket` lacks
  wrecks: List<Wreck> = [],
  exposed: (ServerId, Time)? = none,  // the only holder, and since when
  is_lost: Bool = false,
  found_again: Time? = none,  // when a message on its way last brought a lost basket back
  hindsight: Hindsight = Hindsight {},
  is_told_gone: Bool = false,
}

pub type Audit {
  pub readonly watches: Map<Visit, Watch> = Map(),
  pub readonly exposures: List<Exposure> = [],
  pub readonly violations: List<Violation> = [],
}

pub fn Audit.new() -> Audit { Audit {} }

// Whether a confirmation has told the shopper that the session would last until now.
fn Watch.is_promised(self, now: Time) -> Bool { @expires is some(expires) and now < expires }

// A click that wasn't confirmed can keep a session for longer than that.
fn Watch.is_live(self, now: Time) -> Bool {
  @is_promised(now) or @holdings.any(holding => now < holding.expires)
}

fn Watch.is_superseded(self, term: Term) -> Bool { @latest_pair is some(latest) and term < latest }

fn Watch.is_whole(self, replica: Replica) -> Bool {
  begins_with(replica.basket.changes, @basket.changes)
}

// Whether the replica has every confirmed change, and hasn't been superseded.
fn Watch.counts(self, replica: Replica) -> Bool {
  not @is_superseded(replica.term()) and @is_whole(replica)
}

// A takeover may go on from a superseded replica, until a majority has recorded a later outcome.
fn Watch.is_usable(self, replica: Replica, visit: Visit, servers: Servers) -> Bool {
  is_ruled_out = @is_superseded(replica.term())
    and servers.size
      < 2 * servers.count((_, witness) => {
        witness.slots.get(visit) is some(slot)
          and slot.outcome is some(outcome)
          and outcome.term() > replica.term()
      })

  not is_ruled_out and @is_whole(replica)
}

pub fn Watch.fate(self, now: Time) -> Fate {
  if @expires is none { return :never_confirmed }
  if @is_lost { :lost } else if @is_live(now) { :preserved } else { :expired }
}

pub fn Watch.was_hit_by_crash(self) -> Bool { not @wrecks.is_empty() }

// Returns the session's unexpired replicas that are wanted.
fn holdings(
  visit: Visit,
  servers: Servers,
  now: Time,
  is_wanted: fn(Replica) -> Bool,
) -> List<Holding> {
  servers.filter_map((id, holder) => {
    replica = try (try holder.slots.get(visit)).replica
    if now >= replica.expires or not is_wanted(replica) { return none }
    Holding { server: id, term: replica.term(), expires: replica.expires }
  })
}

fn spans_two_racks(held: [Holding], wrecks: [Wreck], is_excused: fn(Wreck) -> Bool) -> Bool {
  if held.any(holding => holding.server.rack != held[0].server.rack) { return true }
  racks = held.map(holding => holding.server.rack)
    + wrecks.filter_map(wreck => if is_excused(wreck) { wreck.server.rack } else { none })
  racks.any(rack => rack != racks[0])
}

// Lists each breach once for a session, however long it lasts.
fn Audit.check(edit self, is_kept: Bool, breach: Breach, visit: Visit, now: Time) {
  if is_kept or @violations.any(known => known.visit == visit and known.breach == breach) { return }
  @violations.push(Violation { at: now, visit, breach })
}

// Takes what the shopper did, as well as what the tab made of it. Only the first says whether
// there's a new change, since a tab that gave a repeat a new id would get it applied twice.
pub fn Audit.on_click(edit self, click: Click, request: Request, now: Time) {
  edit watch = @watches.get_or_insert(request.visit, Watch {})
  made: Change? = if click is :change(step) { Change { id: request.id, step } } else { none }
  if made is some(change) { watch.unconfirmed.push(change) }
  watch.asked[request.id] = Asked {
    at: now,
    change: made else request.change,
    confirmed_changes: watch.basket.changes.size,
    was_gone: watch.is_told_gone,
  }
}

// Call this as a server sends a reply, whether or not it arrives.
pub fn Audit.on_reply(edit self, reply: Reply, servers: Servers, now: Time) {
  @observe(reply.visit, servers, now)
  match reply.answer {
    :confirmed(confirmation) => {
      @check_confirmation(reply, confirmation, servers, now)
      @advance_basket(reply.visit, confirmation.basket, now)
      edit watch = @watches[reply.visit]
      watch.expires = max(watch.expires else now, confirmation.expires)
      watch.found_again = none
      @observe(reply.visit, servers, now)
    }
    :gone => {
      edit watch = @watches[reply.visit]
      watch.is_told_gone = true
      @check(watch.is_lost or not watch.is_live(now), :wrongly_gone, reply.visit, now)
    }
    :moved(_) | :elsewhere => {}
  }
}

fn Audit.check_confirmation(
  edit self,
  reply: Reply,
  told: Confirmation,
  servers: Servers,
  now: Time,
) {
  watch = @watches[reply.visit]
  asked = watch.asked[reply.id]
  shown = told.basket.changes
  held = holdings(reply.visit, servers, now, replica => begins_with(replica.basket.changes, shown))
  is_held_twice = spans_two_racks(held, watch.wrecks, wreck => {
    now - wreck.at < confirmation_blind_spot and begins_with(wreck.replica.basket.changes, shown)
  })

  is_same_history =
    begins_with(shown, watch.basket.changes) or begins_with(watch.basket.changes, shown)
  is_fresh = is_same_history and shown.size >= asked.confirmed_changes
  has_change = if asked.change is some(change) { shown.has(change) } else { true }
  is_on_time = asked.at + session_length <= told.expires <= now + session_length
  was_gone = asked.was_gone
  @check(is_held_twice, :confirmed_early, reply.visit, now)
  @check(is_fresh, :older_basket, reply.visit, now)
  @check(has_change, :change_missing, reply.visit, now)
  @check(is_on_time, :wrong_expiry, reply.visit, now)
  @check(not was_gone, :came_back, reply.visit, now)
}

// Each change that the shopper made pays for one place in the basket, and no more.
fn Audit.advance_basket(edit self, visit: Visit, shown: Basket, now: Time) {
  edit watch = @watches[visit]
  known = watch.basket.changes.size
  if shown.changes.size <= known { return }
  watch.basket = shown
  for change in shown.changes[known..] {
    place = @watches[visit].unconfirmed.find(change)
    if place is some(at) { _ = @watches[visit].unconfirmed.remove(at) }
    @check(place is not none, :applied_twice, visit, now)
  }
}

fn begins_with(changes: [Change], start: [Change]) -> Bool {
  changes.first_items(start.size) == start
}

// Call this just before a server loses its memory in a crash, and `observe_all` after.
pub fn Audit.before_crash(edit self, victim: Server, now: Time) {
  for visit, slot in victim.slots {
    if slot.replica is some(replica) and now < replica.expires {
      @watches[visit].wrecks.push(Wreck { at: now, server: victim.life.server, replica })
    }
  }
}

// Call this just before servers go down for a planned restart or retirement, and `observe_all`
// after. `breach` is what to report if they go too soon.
pub fn Audit.before_departure(
  edit self,
  leaving: [ServerId],
  breach: Breach,
  servers: Servers,
  now: Time,
) {
  for visit in @watches.keys() { @note_expiries(visit, now) }
  unready = @watches.filter_map((visit, watch) => {
    if not watch.is_live(now) or watch.is_lost { return none }
    if watch.found_again is some(at) and now - at < restart_blind_spot { return none }
    var held = holdings(visit, servers, now, replica => watch.counts(replica))
    if watch.outlasted is some(other) and now - other.expires < expiry_blind_spot {
      held.push(other)
    }

    held.retain(holding => not leaving.has(holding.server))
    is_ready = spans_two_racks(held, watch.wrecks, wreck => {
      now - wreck.at < restart_blind_spot
        and not leaving.has(wreck.server)
        and watch.counts(wreck.replica)
    })

    if is_ready { none } else { visit }
  })

  for visit in unready { @check(false, breach, visit, now) }
}

pub fn Audit.observe_all(edit self, servers: Servers, now: Time) {
  for visit in @watches.keys() { @observe(visit, servers, now) }
}

// Counts the session's copies. Call this whenever a server may have changed what it holds.
pub fn Audit.observe(edit self, visit: Visit, servers: Servers, now: Time) {
  @note_expiries(visit, now)
  edit watch = @watches[visit]
  for _, witness in servers {
    if witness.slots.get(visit) is some(slot) and slot.outcome is some(:paired(note)) {
      watch.latest_pair = max(watch.latest_pair else note.term(), note.term())
    }
  }

  if watch.expires is none { return }
  var usable = holdings(visit, servers, now, replica => watch.is_usable(replica, visit, servers))
  usable.sort_by(holding => -holding.expires)
  held = usable.filter(holding => not watch.is_superseded(holding.term))
  is_promised = watch.is_promised(now)
  is_accounted_for =
    not is_promised or spans_two_racks(held, watch.wrecks, wreck => watch.counts(wreck.replica))
  has_just_crashed =
    watch.wrecks.last() is some(wreck) and wreck.at == now and watch.counts(wreck.replica)
  if watch.is_lost and not held.is_empty() { watch.found_again = now }
  watch.is_lost = held.is_empty() and (watch.is_lost or is_promised or has_just_crashed)
  if watch.holdings.is_empty() and not held.is_empty() { @correct_exposures(visit, usable, now) }
  @track_exposure(visit, held, usable, now)
  @watches[visit].holdings = held
  @check(is_accounted_for, :copy_dropped, visit, now)
}

// The session has turned up, so it has had at least one copy all along, and the usable ones
// counted.
fn Audit.correct_exposures(edit self, visit: Visit, usable: [Holding], now: Time) {
  edit watch = @watches[visit]
  alone_since = watch.hindsight.doubled_until else return
  wrong_since = min(watch.hindsight.doubted_since else now, alone_since)
  @exposures.retain(
    past => past.visit != visit or (past.to <= wrong_since and past.ending != :lost)
  )

  // A takeover that went on from another server's copy has only just made its own.
  holder = usable.min_by(holding => holding.term) else panic("the session has a copy")
  if alone_since <= now { watch.exposed = (holder.server, alone_since) }
  watch.hindsight.doubted_since = none
  watch.hindsight.is_back = true
}

fn Audit.track_exposure(edit self, visit: Visit, held: [Holding], usable: [Holding], now: Time) {
  edit watch = @watches[visit]
  before = watch.hindsight
  has_superseded = usable.size > held.size
  watch.hindsight = Hindsight {
    doubled_until: usable.get(1)?.expires else min(before.doubled_until else now, now),
    doubted_since: if has_superseded or held.is_empty() {
      before.doubted_since else now
    } else {
      none
    },
    is_back: before.is_back and has_superseded and not held.is_empty(),
  }

  match if watch.hindsight.is_back { usable } else { held } {
    [] => @end_exposure(visit, if watch.is_lost { :lost } else { :expired }, now)
    [only] => if watch.exposed is none { watch.exposed = (only.server, now) }
    else => @end_exposure(visit, :repaired, now)
  }
}

// Copies expire while nobody is looking, and not always together. Each expiry is noted just once.
fn Audit.note_expiries(edit self, visit: Visit, now: Time) {
  edit watch = @watches[visit]
  last = watch.holdings.first() else return
  if watch.holdings.get(1) is some(other)
      and other.expires <= now
      and other.expires < last.expires {
    watch.exposed = (last.server, other.expires)
    watch.outlasted = other
  }

  if last.expires <= now { @end_exposure(visit, :expired, last.expires) }
  @watches[visit].holdings.retain(holding => now < holding.expires)
}

fn Audit.end_exposure(edit self, visit: Visit, ending: Ending, to: Time) {
  (holder, from) = @watches[visit].exposed.take() else return
  @exposures.push(Exposure { visit, holder, from, to, ending })
}

pub fn Audit.finish(edit self, servers: Servers, now: Time) {
  @observe_all(servers, now)
  for visit in @watches.keys() { @end_exposure(visit, :ongoing, now) }
}
