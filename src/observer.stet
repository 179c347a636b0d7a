// Watches the whole shop, as no server can. It keeps a watch on each session, and passes what it
// sees to the audit and to the periods with one copy, which know nothing of each other.
import ./audit { Audit, Breach }
import ./cluster { ServerId }
import ./exposure { Exposures }
import ./messages { Reply, Request }
import ./server { Server }
import ./session { Time, Visit }
import ./tab { Click }
import ./watch { Servers, Watch, Wreck }

pub type Observer {
  pub readonly watches: Map<Visit, Watch> = Map(),
  pub readonly audit: Audit = Audit.new(),
  pub readonly exposures: Exposures = Exposures.new(),
}

pub fn Observer.new() -> Observer { Observer {} }

// Takes what the shopper did, as well as what the tab made of it.
pub fn Observer.on_click(edit self, click: Click, request: Request, now: Time) {
  edit watch = @watches.get_or_insert(request.visit, Watch.new(request.visit))
  @audit.on_click(watch, click, request, now)
}

// Call this as a server sends a reply, whether or not it arrives.
pub fn Observer.on_reply(edit self, reply: Reply, servers: Servers, now: Time) {
  @observe(reply.visit, servers, now)
  edit watch = @watches[reply.visit]
  match reply.answer {
    :confirmed(told) => {
      @audit.on_confirmation(watch, reply.id, told, servers, now)
      watch.note_confirmation(told, now)
      @observe(reply.visit, servers, now)
    }
    :gone => @audit.on_gone(watch, now)
    :moved(_) | :elsewhere => {}
  }
}

// Call this just before a server loses its memory in a crash, and `observe_all` after.
pub fn Observer.before_crash(edit self, victim: Server, now: Time) {
  for visit, slot in victim.slots {
    if slot.replica is some(replica) and now < replica.expires {
      @watches[visit].note_wreck(Wreck { at: now, server: victim.life.server, replica })
    }
  }
}

// Call this just before servers go down for a planned restart or retirement, and `observe_all`
// after. `breach` is what to report if they go too soon.
pub fn Observer.before_departure(
  edit self,
  leaving: [ServerId],
  breach: Breach,
  servers: Servers,
  now: Time,
) {
  for visit in @watches.keys() {
    @note_expiries(visit, now)
    @audit.on_departure(@watches[visit], leaving, breach, servers, now)
  }
}

pub fn Observer.observe_all(edit self, servers: Servers, now: Time) {
  for visit in @watches.keys() { @observe(visit, servers, now) }
}

// Counts the session's copies. Call this whenever a server may have changed what it holds.
pub fn Observer.observe(edit self, visit: Visit, servers: Servers, now: Time) {
  @note_expiries(visit, now)
  edit watch = @watches[visit]
  census = watch.take_census(servers, now) else return
  @audit.on_census(watch, census, now)
  @exposures.on_census(visit, census, now)
  watch.accept(census)
}

fn Observer.note_expiries(edit self, visit: Visit, now: Time) {
  for expiry in @watches[visit].take_expiries(now) {
    @audit.on_expiry(visit, expiry)
    @exposures.on_expiry(visit, expiry)
  }
}

pub fn Observer.finish(edit self, servers: Servers, now: Time) {
  @observe_all(servers, now)
  for visit, _ in @watches { @exposures.end(visit, :ongoing, now) }
}
