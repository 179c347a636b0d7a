// What a server believes about the others, from their heartbeats. A wrong belief can waste work or
// delay a repair, but no basket's safety rests on it.
import ./cluster { Cluster, ServerId }
import ./session { Life, Time }
import ./takeover { can_back_up }

pub const heartbeat_interval = 1s
pub const silence_limit = 5s

pub data Heartbeat { boot: Int, is_leaving: Bool, sent: Time }

// The last heartbeat that a server sent, of those that have come, and when any last came.
type Contact { beat: Heartbeat, heard: Time }

pub type Peers { cluster: Cluster, own_id: ServerId, contacts: Map<ServerId, Contact> }

// Until it has had time to hear from them, a server supposes that the others are up.
pub fn Peers.new(cluster: Cluster, own_id: ServerId, now: Time) -> Peers {
  others = cluster.servers().filter(id => id != own_id)
  supposed = Contact { beat: Heartbeat { boot: 0, is_leaving: false, sent: now }, heard: now }
  Peers { cluster, own_id, contacts: Map.of(others, id => (id, supposed)) }
}

pub fn Peers.ids(self) -> List<ServerId> { @contacts.keys() }

pub fn Peers.hear(edit self, from: ServerId, heartbeat: Heartbeat, now: Time) {
  edit contact = @contacts[from]
  contact.heard = now
  if heartbeat.sent >= contact.beat.sent { contact.beat = heartbeat }
}

pub fn Peers.last_heard(self, id: ServerId) -> Time { @contacts[id].heard }

fn Contact.is_recent(self, now: Time) -> Bool { now - @beat.sent < silence_limit }

pub fn Peers.is_silent(self, id: ServerId, now: Time) -> Bool { not @contacts[id].is_recent(now) }

pub fn Peers.hears_all(self, now: Time) -> Bool {
  @contacts.all((_, other) => other.is_recent(now))
}

pub fn Peers.has_rebooted(self, life: Life) -> Bool { @contacts[life.server].beat.boot > life.boot }

// For claims: a heartbeat has come from a later run of that server.
pub spec fn Peers.knows_is_over(self, life: Life) -> Bool {
  @contacts.get(life.server) is some(contact) and contact.beat.boot > life.boot
}

// Whether a takeover seems likely to find a majority and a buddy. One that doesn't would shut the
// present pair out for nothing.
pub fn Peers.can_form_pair(self, now: Time) -> Bool {
  @cluster.is_majority(1 + @contacts.count((_, other) => other.is_recent(now)))
    and @contacts.any(
      (id, other) => other.is_recent(now) and can_back_up(@own_id, id, other.beat.is_leaving)
    )
}
