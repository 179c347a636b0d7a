// What shoppers, operators and bad luck do to the shop during a run.
import ./cluster { Cluster, Group, ServerId }
import ./messages { Effect }
import ./network { Faults }
import ./session { Time }
import ./tab { Click }

// Durations stop at 36,000 years without saying so, and a year is already hours of work.
pub const latest_time = 24h * 365

pub data Setup {
  cluster: Cluster,
  faults: Faults = Faults {},
  seed: Int = 1,
  rescue_after: Duration? = none,
}

pub data Cue { at: Time, action: Action }

pub type Action =
  | click(shopper: Text, tab: Int, Click)
  | crash(ServerId)
  | start(ServerId)
  | restart(Group)         // plans a restart of a server, or of a whole rack at once
  | retire(ServerId)       // takes a server out of the shop for good
  | split(List<ServerId>)  // parts these servers from the others
  | heal
  | wait                                 // keeps the run going until this time
  // Has a server do what its own rules never would. Only tests make these, to see it reported.
  | misbehave(ServerId, Frozen<Effect>)  // behind a pointer, so that other cues stay small
