// What a server believes about the others, from their heartbeats. A wrong belief can waste work or
// delay a repair, but no basket's safety rests on it.
import ./cluster { Cluster, ServerId }
import ./session { Life, Time }
import ./takeover { can_back_up }

pub const heartbeat_interval = 1s
pub const silence_limit = 5s

pub data Heartbeat { boot: Int, is_leaving: Bool, sent: Time }

pub type Peers { cluster: Cluster, own_id: ServerId, latest: Map<ServerId, Heartbeat> }

// Until it has had time to hear from them, a server supposes that the others are up.
pub fn Peers.new(cluster: Cluster, own_id: ServerId, now: Time) -> Peers {
  others = cluster.servers().filter(id => id != own_id)
  latest = Map.of(others, id => (id, Heartbeat { boot: 0, is_leaving: false, sent: now }))
  Peers { cluster, own_id, latest }
}

pub fn Peers.ids(self) -> List<ServerId> { @latest.keys() }

pub fn Peers.hear(edit self, from: ServerId, heartbeat: Heartbeat) {
  if heartbeat.sent >= @latest[from].sent { @latest[from] = heartbeat }
}

fn Heartbeat.is_recent(self, now: Time) -> Bool { now - @sent < silence_limit }

pub fn Peers.is_silent(self, id: ServerId, now: Time) -> Bool { not @latest[id].is_recent(now) }

pub fn Peers.hears_all(self, now: Time) -> Bool { @latest.all((_, beat) => beat.is_recent(now)) }

pub fn Peers.has_rebooted(self, life: Life) -> Bool { @latest[life.server].boot > life.boot }

// For claims: a heartbeat has come from a later run of that server.
pub spec fn Peers.knows_is_over(self, life: Life) -> Bool {
  @latest.get(life.server) is some(beat) and beat.boot > life.boot
}

// Whether a takeover seems likely to find a majority and a buddy. One that doesn't would shut the
// present pair out for nothing.
pub fn Peers.can_form_pair(self, now: Time) -> Bool {
  @cluster.is_majority(1 + @latest.count((_, beat) => beat.is_recent(now)))
    and @latest.any((id, beat) => beat.is_recent(now) and can_back_up(@own_id, id, beat.is_leaving))
}
