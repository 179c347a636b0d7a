// Shoppers' clicks, and what becomes of them.
part of world

// `pair` is the session's latest, whether or not any tab knows of it.
type Shopper { visit: Visit, tabs: Map<Int, Tab> = Map(), pair: Note? = none }

pub fn World.shopper_name(self, visit: Visit) -> Str { @shoppers.key_at(visit.number) }

fn World.shopper(self, visit: Visit) -> edit Shopper { @shoppers.value_at(visit.number) }

fn World.click(edit self, name: Str, tab: Int, click: Click) {
  new_visit = Visit { number: @shoppers.size, began: @now }
  edit shopper = @shoppers.get_or_insert(name, Shopper { visit: new_visit })
  visit = shopper.visit

  // A new tab starts with the newest note that the browser has.
  newest = shopper.tabs.filter_map((_, other) => other.note).max_by(note => note.term())
  shopper.tabs.get_or_insert(tab, Tab.new(visit, tab, newest)).click(click)
  @drive_tab(visit, tab)
}

fn World.drive_tab(edit self, visit: Visit, number: Int) {
  loop {
    edit tab = @shoppers.value_at(visit.number).tabs[number]
    match tab.next_move(@server_ids, edit @rng, @now) else return {
      :begin(click, request) => @begin_click(click, request)
      :send(to, request) => {
        for latency in @network.with_browser() {
          @agenda.add(@now + latency, :request(to, request))
        }

        @set_alarm(visit, number)
      }
      :give_up(request) => {
        @tally.given_up += 1
        @finish_click(request, "no answer, so the tab gives up")
      }
    }
  }
}

fn World.set_alarm(edit self, visit: Visit, tab: Int) {
  if @shopper(visit).tabs[tab].due() is some(due) { @agenda.add(due, :wake(visit, tab)) }
}

fn World.begin_click(edit self, click: Click, request: Request) {
  @observer.on_click(click, request, @now)
  if request.note is some(note)
      and @shopper(request.visit).pair is some(pair)
      and note.term() < pair.term() {
    @tally.stale_clicks += 1
    @news.push("{@describe(request)}: its note is stale, and says {note}")
  }
}

fn World.send_reply(edit self, from: ServerId, reply: Reply) {
  @observer.on_reply(reply, @servers, @now)
  if reply.answer is :moved(note) {
    @tally.redirects += 1
    @news.push("{from} redirects {@shopper_name(reply.visit)}/{reply.id.tab} to {note}")
  }

  for latency in @network.with_browser() { @agenda.add(@now + latency, :reply(reply)) }
}

fn World.receive(edit self, reply: Reply) {
  now = @now
  if @shopper(reply.visit).tabs[reply.id.tab].on_reply(reply, now) is some(request) {
    if reply.answer is :confirmed(confirmation) {
      @tally.confirmed += 1
      @finish_click(request, "confirmed by {confirmation.note}, basket: {confirmation.basket}")
    } else {
      @tally.told_gone += 1
      @finish_click(request, "the basket is gone")
    }
  }

  @set_alarm(reply.visit, reply.id.tab)
  @drive_tab(reply.visit, reply.id.tab)
}

fn World.finish_click(edit self, request: Request, ending: Str) {
  @news.push("{@describe(request)}: {ending}")
  @keep_going()
}

fn World.describe(self, request: Request) -> Text {
  tab = "{@shopper_name(request.visit)}/{request.id.tab}"
  change = request.change else return "{tab} view"
  if change.id == request.id { "{tab} {change.step}" } else { "{tab} resend ({change.step})" }
}

fn World.count_takeover(edit self, visit: Visit, outcome: Outcome, rescued: Term?) {
  :paired(note) = outcome else return
  before = @shopper(visit).pair
  if before is some(pair) and pair.term() > note.term() { return }
  @shopper(visit).pair = note
  primary = note.primary.server

  // A server that had been replaced as the buddy, without knowing it, has rescued nothing.
  is_rescue = rescued is some(term) and not (before is some(pair) and pair.term() > term)
  deed = match before {
    _ if is_rescue => {
      @tally.promotions += 1
      @tally.rescues += 1
      "rescues"
    }
    none => "opens"
    some(pair) if pair.buddy.server == primary => {
      @tally.promotions += 1
      "is promoted for"
    }
    some(pair) => {
      @tally.other_pairings += 1
      if pair.primary.server == primary { "keeps" } else { "takes over" }
    }
  }

  @news.push("{primary} {deed} {@shopper_name(visit)}'s session, with {note.buddy.server} as buddy")
}
