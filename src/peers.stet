// What a server believes about the others, from their heartbeats. A wrong belief can waste work or
// delay a repair, but no basket's safety rests on it. Retirements are known for certain.
import ./cluster { Cluster, Group, ServerId }
import ./reason { Plight }
import ./session { Life, Note, Time }
import ./takeover { can_back_up }

pub const heartbeat_interval = 1s
pub const silence_limit = 5s

pub data Heartbeat { boot: Int, is_leaving: Bool, sent: Time }

// The last heartbeat that a server sent, of those that have come, and when any last came.
type Contact { beat: Heartbeat, heard: Time }

pub type Peers {
  cluster: Cluster,
  own_id: ServerId,
  contacts: Map<ServerId, Contact>,  // the other servers that aren't retired
  pub readonly retired: Set<ServerId>,
}

// Until it has had time to hear from them, a server supposes that the others are up.
pub fn Peers.new(cluster: Cluster, own_id: ServerId, retired: Set<ServerId>, now: Time) -> Peers {
  others = cluster.servers().filter(id => id != own_id and not retired.has(id))
  supposed = Contact { beat: Heartbeat { boot: 0, is_leaving: false, sent: now }, heard: now }
  Peers { cluster, own_id, contacts: Map.of(others, id => (id, supposed)), retired }
}

pub fn Peers.retire(edit self, id: ServerId) {
  @retired.add(id)
  @contacts.retain((other, _) => other != id)
}

pub fn Peers.ids(self) -> List<ServerId> { @contacts.keys() }

pub fn Peers.hear(edit self, from: ServerId, heartbeat: Heartbeat, now: Time) {
  edit contact = @contacts[from]
  contact.heard = now
  if heartbeat.sent >= contact.beat.sent { contact.beat = heartbeat }
}

pub fn Peers.last_heard(self, id: ServerId) -> Time { @contacts[id].heard }

fn Contact.is_recent(self, now: Time) -> Bool { now - @beat.sent < silence_limit }

pub fn Peers.is_silent(self, id: ServerId, now: Time) -> Bool { not @contacts[id].is_recent(now) }

pub fn Peers.hears_all(self, now: Time) -> Bool {
  @contacts.all((_, other) => other.is_recent(now))
}

pub fn Peers.outside(self, group: Group) -> List<ServerId> {
  @ids().filter(id => not group.has(id))
}

// Whether the others could make a pair without this server and those that leave with it.
pub fn Peers.span_two_racks(self, leaving: Group) -> Bool {
  staying = @outside(leaving)
  staying.any(id => id.rack != staying[0].rack)
}

// Whether that server has rebooted since, or been retired.
pub fn Peers.has_ended(self, life: Life) -> Bool {
  @retired.has(life.server) or @contacts[life.server].beat.boot > life.boot
}

pub fn Peers.is_either_retired(self, note: Note) -> Bool {
  @retired.has(note.primary.server) or @retired.has(note.buddy.server)
}

// For claims: that server is retired, or a heartbeat has come from a later run of it.
pub spec fn Peers.knows_is_over(self, life: Life) -> Bool {
  @retired.has(life.server)
    or (@contacts.get(life.server) is some(contact) and contact.beat.boot > life.boot)
}

// Whether a takeover seems likely to find a majority and a buddy. One that doesn't would shut the
// present pair out for nothing.
pub fn Peers.can_form_pair(self, plight: Plight, now: Time) -> Bool {
  @cluster.is_majority(1 + @contacts.count((_, other) => other.is_recent(now)))
    and @contacts.any(
      (id, other) => other.is_recent(now)
        and can_back_up(@own_id, id, other.beat.is_leaving, plight)
    )
}
