// The makings of a plan.
import random
import ../cluster { Cluster }
import ../messages { Effect }
import ../plan { Action, Cue }
import ../script
import ../session { Time }
import ./samples { id, three_by_two }

pub fn cue(at: Time, take action: Action) -> Cue { Cue { at, action } }

pub fn adds(at: Time, shopper: Str, tab: Int = 1, item: Str = "tea") -> Cue {
  cue(at, :click(shopper, tab, :change(:add(item, 1))))
}

// Has a server do what its own rules never would.
pub fn misdeed(name: Str, take effect: Effect) -> Action { :misbehave(id(name), Frozen.of(effect)) }

// A test's script may have "; " between its lines.
pub fn cues_of(text: Str, cluster: Cluster = three_by_two) -> List<Cue> {
  script.parse(text.replace("; ", "\n"), cluster) catch _ { panic("the script is valid") }
}

pub fn soon_after(start: Time, span: Duration, edit rng: random.Rng) -> Time {
  start + Duration.from_ms(rng.below(span.ms()))
}
