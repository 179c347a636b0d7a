// Keeps the report's periods with one copy.
//
// A period goes by the copies that count. But a session can seem to have none, and then turn up: it
// was in a message on its way, or in a copy that was superseded by a takeover that never finished.
// Its periods are then corrected, to what they would have been by all its usable copies.
import ./cluster { ServerId }
import ./session { Time, Visit }
import ./watch { Census, Expiry, Holding }

// A time during which a session had only one copy.
pub data Exposure { visit: Visit, holder: ServerId, from: Time, to: Time, ending: Ending }
pub type Ending = repaired | lost | expired | ongoing

// Whether the copies that count are all that a session has.
type Certainty =
  | certain                 // they are
  | in_doubt(since: Time)   // there are none, or there's also a superseded one that's still usable
  | turned_up(since: Time)  // that's still so, but the session has already come back once

// Until the doubt is over, a session that has turned up goes by all its usable copies.
fn Certainty.copies(self, census: Census) -> [Holding] {
  if self is :turned_up(_) { census.usable } else { census.counted }
}

fn Certainty.after(self, census: Census, now: Time) -> Certainty {
  if census.counted.is_empty() { return :in_doubt(@doubted_since() else now) }
  if census.usable.size == census.counted.size { return :certain }
  if self is :certain { :in_doubt(now) } else { self }
}

fn Certainty.doubted_since(self) -> Time? {
  match self {
    :certain => none
    :in_doubt(since) | :turned_up(since) => since
  }
}

// How one session stands.
type Timeline {
  alone: (ServerId, Time)? = none,  // the period that's under way: its holder, and when it began
  doubled_until: Time,              // when it last had two usable copies, or will have
  certainty: Certainty = :certain,
}

pub type Exposures {
  pub readonly periods: List<Exposure> = [],  // those that have ended
  timelines: Map<Visit, Timeline> = Map(),
}

pub fn Exposures.new() -> Exposures { Exposures {} }

pub fn Exposures.on_census(edit self, visit: Visit, census: Census, now: Time) {
  if census.has_turned_up { @correct(visit, census.usable, now) }
  edit timeline = @timelines.get_or_insert(visit, Timeline { doubled_until: now })
  timeline.doubled_until = census.usable.get(1)?.expires else min(timeline.doubled_until, now)
  timeline.certainty = timeline.certainty.after(census, now)
  match timeline.certainty.copies(census) {
    [] => @end(visit, if census.is_lost { :lost } else { :expired }, now)
    [only] => if timeline.alone is none { timeline.alone = (only.server, now) }
    else => @end(visit, :repaired, now)
  }
}

pub fn Exposures.on_expiry(edit self, visit: Visit, expiry: Expiry) {
  match expiry {
    :one_left(survivor, expired) => @timelines[visit].alone = (survivor, expired.expires)
    :none_left(at) => @end(visit, :expired, at)
  }
}

// Ends the session's period, if one is under way.
pub fn Exposures.end(edit self, visit: Visit, ending: Ending, to: Time) {
  edit timeline = @timelines.get(visit) else return
  (holder, from) = timeline.alone.take() else return
  @periods.push(Exposure { visit, holder, from, to, ending })
}

// The session has had a copy all along, and just one since it last had two that were usable. So
// that period replaces any that were recorded in the meantime.
fn Exposures.correct(edit self, visit: Visit, usable: [Holding], now: Time) {
  edit timeline = @timelines.get(visit) else return  // This is its first census.
  alone_since = timeline.doubled_until
  wrong_since = min(timeline.certainty.doubted_since() else now, alone_since)
  @periods.retain(past => past.visit != visit or (past.to <= wrong_since and past.ending != :lost))

  // A takeover that went on from another server's copy has only just made its own.
  holder = usable.min_by(holding => holding.term) else panic("the session has a copy")
  if alone_since <= now { timeline.alone = (holder.server, alone_since) }
  timeline.certainty = :turned_up(now)
}
