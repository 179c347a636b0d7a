// Words the result of a run.
import ./exposure { Exposure }
import ./watch { Fate }
import ./world { World }

const longest_exposures_shown = 3

// As in 1h02m03.400s, leaving out hours and minutes that aren't needed.
pub fn clock(duration: Duration) -> Text {
  (minutes, seconds) = (duration.seconds() / 60, duration.seconds() % 60)
  fraction = ".{(duration.ms() % 1000).zero_pad(3)}s"
  if minutes == 0 { return "{seconds}{fraction}" }
  lead = if minutes < 60 { "{minutes}" } else { "{minutes / 60}h{(minutes % 60).zero_pad(2)}" }
  "{lead}m{seconds.zero_pad(2)}{fraction}"
}

test clock {
  0s          => "0.000s"
  59s + 999ms => "59.999s"
  1m + 5ms    => "1m00.005s"
  25h + 3s    => "25h00m03.000s"
}

fn row(label: Str, text: Str) -> Text { "{label.pad_end(13)}{text}\n" }

pub fn summary(world: World) -> Text {
  (setup, tally, traffic) = (world.setup, world.tally, world.network.traffic)
  servers = "{setup.cluster.size().with_commas()} servers on {setup.cluster.racks} racks"
  [
    row("Shop", "{servers}, seed {setup.seed}, {clock(world.now)} simulated"),
    baskets(world),
    row(
      "Clicks",
      "{tally.confirmed.with_commas()} confirmed, {tally.told_gone.with_commas()} found the basket gone, "
        + "{tally.given_up.with_commas()} unanswered",
    ),
    row(
      "Stale notes",
      "{tally.stale_clicks.with_noun("click", "clicks")} carried one, "
        + "{tally.redirects.with_noun("redirect", "redirects")} sent",
    ),
    row(
      "New pairs",
      "{tally.promotions.with_commas()} by promoting the backup, {tally.other_pairings.with_commas()} otherwise",
    ),
    rescues(world),
    exposures(world),
    machines(world),
    row(
      "Messages",
      "{traffic.sent.with_commas()} sent, {traffic.lost.with_commas()} lost, {traffic.duplicated.with_commas()} duplicated, "
        + "{traffic.delayed.with_commas()} delayed",
    ),
    rules(world),
  ].join("")
}

fn count_fate(world: World, fate: Fate) -> Int {
  world.observer.watches.count((_, watch) => watch.fate(world.now) == fate)
}

fn baskets(world: World) -> Text {
  survivors = world.observer.watches.count((_, watch) => {
    watch.fate(world.now) == :preserved and watch.was_hit_by_crash()
  })

  row(
    "Baskets",
    "{count_fate(world, :preserved).with_commas()} preserved ({survivors.with_commas()} through a crash), "
      + "{count_fate(world, :expired).with_commas()} expired, {count_fate(world, :lost).with_commas()} lost, "
      + "{count_fate(world, :never_confirmed).with_commas()} never confirmed",
  )
}

fn rescues(world: World) -> Text {
  is_retirement_asked =
    not world.retired.is_empty() or world.planned.any(departure => departure.is_retirement)
  if world.setup.rescue_after is none and not is_retirement_asked { return "" }
  row("Rescues", world.tally.rescues.with_commas())
}

fn length(exposure: Exposure) -> Duration { exposure.to - exposure.from }

fn exposures(world: World) -> Text {
  all = world.observer.exposures.periods
  if all.is_empty() { return row("One copy", "never") }
  var total = 0s
  for exposure in all { total += length(exposure) }
  var text = row("One copy", "{all.size.with_noun("period", "periods")}, {clock(total)} in all")
  for exposure in all
      .sorted_by(exposure => -length(exposure))
      .first_items(longest_exposures_shown) {
    ending = match exposure.ending {
      :repaired => "until it had a new buddy"
      :lost => "until it was lost"
      :expired => "until it expired"
      :ongoing => "until the run ended"
    }

    text += row(
      "",
      "{world.shopper_name(exposure.visit)} on {exposure.holder}: {clock(length(exposure))} "
        + "from {clock(exposure.from)}, {ending}",
    )
  }

  if all.size > longest_exposures_shown {
    text += row("", "and {(all.size - longest_exposures_shown).with_commas()} more, none longer")
  }

  text
}

fn machines(world: World) -> Text {
  tally = world.tally
  var text = "{tally.crashes.with_noun("crash", "crashes")}, "
    + tally.restarts.with_noun("planned restart", "planned restarts")
  if tally.restarts > 0 {
    text += " (longest wait {clock(tally.longest_restart_wait)})"
  }

  if not world.retired.is_empty() {
    text += ", retired: {world.retired.map(id => "{id}").join(" ")}"
  }

  if not world.planned.is_empty() {
    waiting = world.planned.map(departure => {
      if departure.is_retirement { "{departure.group} (to retire)" } else { "{departure.group}" }
    })

    text += ", still waiting: {waiting.join(" ")}"
  }

  row("Machines", text)
}

fn rules(world: World) -> Text {
  if world.observer.audit.violations.is_empty() { return row("Rules", "all held") }
  world.observer.audit.violations
    .map(violation => {
      shopper = world.shopper_name(violation.visit)
      row("RULE BROKEN", "{clock(violation.at)}, {shopper}: {violation.breach.message}")
    })
    .join("")
}

// Lists each shopper's last confirmed basket, and what became of it.
pub fn each_basket(world: World) -> Text {
  world.observer.watches
    .map((visit, watch) => {
      state = match watch.fate(world.now) {
        :preserved => "preserved: {watch.basket}"
        :expired => "expired: {watch.basket}"
        :lost => "lost: {watch.basket}"
        :never_confirmed => "never confirmed"
      }

      row("Basket", "{world.shopper_name(visit)}, {state}")
    })
    .join("")
}
