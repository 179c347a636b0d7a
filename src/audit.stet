// Checks rules 1 to 6 in NOTES.md as things happen. It looks at what the servers hold and what
// browsers are told, and shares none of their decisions.
import ./basket { Change, ClickId }
import ./cluster { ServerId }
import ./messages { Confirmation, Request }
import ./session { Time, Visit }
import ./tab { Click }
import ./watch { Census, Expiry, Holding, Servers, Watch, Wreck, begins_with }

// A server can't be blamed for a crash that's too recent for it to have heard of.
const confirmation_blind_spot = 2s
const departure_blind_spot = 1s

// Nor for a copy that expired while its sweep, or a takeover just before that, was under way.
const expiry_blind_spot = 3s

// The audit has its own figure, so that it doesn't take the servers' word for when a session ends.
const session_length = 30m

pub table Breach   | message: Str {
  confirmed_early  | "a change was confirmed before two racks held it"
  change_missing   | "a change was confirmed, but isn't in the basket"
  older_basket     | "an older or a different basket was shown"
  applied_twice    | "a change was applied twice, or was never made"
  early_restart    | "a planned restart left fewer than two copies"
  early_retirement | "a running server retired, and left fewer than two copies"
  copy_dropped     | "a copy went missing without a crash"
  wrong_expiry     | "a session wasn't kept for 30 minutes from its request"
  wrongly_gone     | "a good basket was reported gone"
  came_back        | "a basket came back after it was reported gone"
}

pub data Violation { at: Time, visit: Visit, breach: Breach }

// How things stood when a click was made.
type Asked { at: Time, change: Change?, confirmed_changes: Size, was_gone: Bool }

// What the audit remembers of a session, besides what its watch does.
type Dossier {
  asked: Map<ClickId, Asked> = Map(),
  unconfirmed: List<Change> = [],  // the changes that the shopper has made and the basket lacks
  is_told_gone: Bool = false,
  // These two may excuse a departure.
  outlasted: Holding? = none,  // the latest copy to expire and leave just one
  found_again: Time? = none,   // when a message on its way last brought a lost basket back
}

pub type Audit {
  pub readonly violations: List<Violation> = [],
  dossiers: Map<Visit, Dossier> = Map(),
}

pub fn Audit.new() -> Audit { Audit {} }

// Only `click` says whether there's a new change, since a tab that gave a repeat a new id would get
// it applied twice.
pub fn Audit.on_click(edit self, watch: Watch, click: Click, request: Request, now: Time) {
  edit dossier = @dossiers.get_or_insert(watch.visit, Dossier {})
  made: Change? = if click is :change(step) { Change { id: request.id, step } } else { none }
  if made is some(change) { dossier.unconfirmed.push(change) }
  dossier.asked[request.id] = Asked {
    at: now,
    change: made else request.change,
    confirmed_changes: watch.basket.changes.size,
    was_gone: dossier.is_told_gone,
  }
}

// Call this before the watch takes note of the confirmation.
pub fn Audit.on_confirmation(
  edit self,
  watch: Watch,
  click_id: ClickId,
  told: Confirmation,
  servers: Servers,
  now: Time,
) {
  edit dossier = @dossiers[watch.visit]
  asked = dossier.asked[click_id]
  (shown, known) = (told.basket.changes[..], watch.basket.changes[..])
  held = watch.holdings(servers, now, replica => begins_with(replica.basket.changes, shown))
  is_held_twice = spans_two_racks(held, watch.wrecks, wreck => {
    now - wreck.at < confirmation_blind_spot and begins_with(wreck.replica.basket.changes, shown)
  })

  is_same_history = begins_with(shown, known) or begins_with(known, shown)
  is_fresh = is_same_history and shown.size >= asked.confirmed_changes
  has_change = if asked.change is some(change) { shown.has(change) } else { true }
  is_on_time = asked.at + session_length <= told.expires <= now + session_length
  was_gone = asked.was_gone
  is_paid_for = shown.size <= known.size or dossier.pay_for(shown[known.size..])
  dossier.found_again = none
  @check(is_held_twice, :confirmed_early, watch.visit, now)
  @check(is_fresh, :older_basket, watch.visit, now)
  @check(has_change, :change_missing, watch.visit, now)
  @check(is_on_time, :wrong_expiry, watch.visit, now)
  @check(not was_gone, :came_back, watch.visit, now)
  @check(is_paid_for, :applied_twice, watch.visit, now)
}

// Each change that the shopper made pays for one place in the basket, and no more. Returns whether
// all these new places were paid for.
fn Dossier.pay_for(edit self, added: [Change]) -> Bool {
  var is_paid_for = true
  for change in added {
    if @unconfirmed.find(change) is some(at) {
      _ = @unconfirmed.remove(at)
    } else {
      is_paid_for = false
    }
  }

  is_paid_for
}

pub fn Audit.on_gone(edit self, watch: Watch, now: Time) {
  @dossiers[watch.visit].is_told_gone = true
  @check(watch.is_lost or not watch.is_live(now), :wrongly_gone, watch.visit, now)
}

// Call this before the watch accepts the census.
pub fn Audit.on_census(edit self, watch: Watch, census: Census, now: Time) {
  if watch.is_lost and census.has_turned_up { @dossiers[watch.visit].found_again = now }
  is_accounted_for = not watch.is_promised(now)
    or spans_two_racks(census.counted, watch.wrecks, wreck => watch.counts(wreck.replica))
  @check(is_accounted_for, :copy_dropped, watch.visit, now)
}

pub fn Audit.on_expiry(edit self, visit: Visit, expiry: Expiry) {
  if expiry is :one_left(_, expired) { @dossiers[visit].outlasted = expired }
}

// Reports `breach` unless the session has two copies without the servers that are leaving.
pub fn Audit.on_departure(
  edit self,
  watch: Watch,
  leaving: [ServerId],
  breach: Breach,
  servers: Servers,
  now: Time,
) {
  if not watch.is_live(now) or watch.is_lost { return }
  dossier = @dossiers[watch.visit]
  if dossier.found_again is some(at) and now - at < departure_blind_spot { return }
  var held = watch.holdings(servers, now, replica => watch.counts(replica))
  if dossier.outlasted is some(other) and now - other.expires < expiry_blind_spot {
    held.push(other)
  }

  held.retain(holding => not leaving.has(holding.server))
  is_ready = spans_two_racks(held, watch.wrecks, wreck => {
    now - wreck.at < departure_blind_spot
      and not leaving.has(wreck.server)
      and watch.counts(wreck.replica)
  })

  @check(is_ready, breach, watch.visit, now)
}

fn spans_two_racks(held: [Holding], wrecks: [Wreck], is_excused: fn(Wreck) -> Bool) -> Bool {
  if held.any(holding => holding.server.rack != held[0].server.rack) { return true }
  racks = held.map(holding => holding.server.rack)
    + wrecks.filter_map(wreck => if is_excused(wreck) { wreck.server.rack } else { none })
  racks.any(rack => rack != racks[0])
}

// Lists each breach once for a session, however long it lasts.
fn Audit.check(edit self, is_kept: Bool, breach: Breach, visit: Visit, now: Time) {
  if is_kept or @violations.any(known => known.visit == visit and known.breach == breach) { return }
  @violations.push(Violation { at: now, visit, breach })
}
