// Whole runs without the command, for a test that needs the story's times or the world at the end.
// Each of these expects the audit to find nothing wrong.
import ../cluster { Cluster }
import ../network { Faults }
import ../plan { Cue, Setup }
import ../report
import ../session { Time }
import ../watch { Fate }
import ../world { World }
import ./cues { cues_of }
import ./samples { three_by_two, visit }

pub data Told { at: Time, line: Text }
pub data Run { story: List<Told>, world: World }

pub fn Run.new(setup: Setup, cues: [Cue]) -> Run {
  var story = List<Told>()
  finished = world.run(setup, cues, (at, line) => story.push(Told { at, line }))
  expect finished.observer.audit.violations == []
  Run { story, world: finished }
}

pub fn Run.of_script(text: Str, cluster: Cluster = three_by_two) -> Run {
  Run.new(Setup { cluster }, cues_of(text, cluster))
}

pub fn Run.times(self, words: Str) -> List<Time> {
  @story.filter_map(told => if told.line.contains(words) { told.at } else { none })
}

pub fn Run.lines(self) -> Text { @story.map(told => copy told.line).join("; ") }

pub fn Run.count(self, words: Str) -> Int { @times(words).size }

// Returns the rest of the report's line with this label.
pub fn Run.row(self, label: Str) -> Text {
  line = report.summary(@world)
    .lines()
    .map(each_line => copy each_line)
    .first_where(it => it.starts_with(label))
  (line else panic("the report has that line")).trim_prefix(label).trim()
}

// Returns the whole numbers in it, leaving out times.
pub fn Run.numbers(self, label: Str) -> List<Int> {
  @row(label).replace(",", "").replace("(", "").words().filter_map(word => word.to_int())
}

pub fn story_of(text: Str) -> Text { Run.of_script(text).lines() }

// Runs a plan in the default shop, and keeps no story.
pub fn run_plan(cues: [Cue], faults: Faults = Faults {}, seed: Int = 1) -> World {
  finished = world.run(Setup { cluster: three_by_two, faults, seed }, cues, (_, _) => {})
  expect finished.observer.audit.violations == []
  finished
}

// Returns the fate of the first shopper's basket, and what was last confirmed to be in it.
pub fn first_basket(finished: World) -> (Fate, Text) {
  watch = finished.observer.watches[visit]
  (watch.fate(finished.now), "{watch.basket}")
}
