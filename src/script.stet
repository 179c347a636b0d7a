// Reads a plan that's written by hand, with one cue on each line, as in "2s ann/1 add 3 tea".
import ./basket { Quantity }
import ./cluster { Cluster, Rack, ServerId }
import ./plan { Action, Cue, latest_time }
import ./session { Time }
import ./tab { Click }

pub table Problem | message: LogLine {
  bad_time        | "a line begins with a time of at most a year, such as 500ms, 20s, 1m30s or 2h"
  bad_action      | "expected SHOPPER/TAB, or crash, start, restart, retire, split, heal or wait"
  bad_tab         | "a tab is a shopper's name, a slash and a number, such as ann/1"
  bad_click       | "expected add COUNT ITEM, remove COUNT ITEM, view or resend"
  bad_quantity    | "a count is a whole number from 1 up"
  bad_server      | "there's no such server"
  one_server      | "expected the name of one server, such as a1"
  one_rack        | "expected the letter of one of the shop's racks, such as a"
  no_servers      | "expected the names of the servers on one side"
  extra_words     | "nothing should follow heal or wait"
  unprintable     | "the line has a control character"
  no_majority     | "the servers that aren't retired would no longer be a majority"
}

pub data BadLine { number: Int, problem: Problem }

pub fn parse(text: Str, cluster: Cluster) -> List<Cue> {
  var cues = List<Cue>(), line_numbers = List<Int>()
  for index, line in text.lines() {
    (content, _) = line.cut('#')
    if content.is_blank() { continue }
    cues.push(parse_cue(content.words().list(), cluster) catch problem {
      fail BadLine { number: index + 1, problem }
    })

    line_numbers.push(index + 1)
  }

  if find_retirement_too_many(cues, cluster) is some(position) {
    fail BadLine { number: line_numbers[position], problem: :no_majority }
  }

  cues
}

// Returns the position of the first cue, in the order that they happen, that leaves no majority.
fn find_retirement_too_many(cues: [Cue], cluster: Cluster) -> Int? {
  var retirements = List<(Time, Int, ServerId)>(), retired = Set<ServerId>()
  for position, cue in cues {
    if cue.action is :retire(id) { retirements.push((cue.at, position, id)) }
  }

  for (_, position, id) in retirements.sorted() {
    retired.add(id)
    if not cluster.can_retire(retired.size) { return position }
  }

  none
}

fn parse_cue(words: [Str], cluster: Cluster) -> Cue {
  // Whatever is wrong with a rack's name, the message has to be about racks.
  names_rack = words is [_, "restart", "rack", ..]
  if not names_rack and words.any(word => word.char_list().any(c => c.is_unsafe_to_print())) {
    fail Problem.unprintable
  }

  at = parse_time(words[0]) else fail Problem.bad_time
  verb = words.get(1) else fail Problem.bad_action
  rest = words[2..]
  action: Action = match verb {
    "crash" => :crash(one_server(rest, cluster))
    "start" => :start(one_server(rest, cluster))
    "restart" if names_rack => :restart(:rack(one_rack(rest[1..], cluster)))
    "restart" => :restart(:server(one_server(rest, cluster)))
    "retire" => :retire(one_server(rest, cluster))
    "split" if rest.is_empty() => fail Problem.no_servers
    "split" => :split(rest.map(name => cluster.find(name) else fail Problem.bad_server))
    "heal" | "wait" if not rest.is_empty() => fail Problem.extra_words
    "heal" => :heal
    "wait" => :wait
    else => {
      (shopper, some(digits)) = verb.cut('/') else fail Problem.bad_action
      tab = digits.parse_digits(10) else fail Problem.bad_tab
      if shopper.is_empty() { fail Problem.bad_tab }
      :click(shopper, tab, parse_click(rest))
    }
  }

  Cue { at, action }
}

fn one_server(words: [Str], cluster: Cluster) -> ServerId {
  [name] = words else fail Problem.one_server
  cluster.find(name) else fail Problem.bad_server
}

fn one_rack(words: [Str], cluster: Cluster) -> Rack {
  [name] = words else fail Problem.one_rack
  cluster.find_rack(name) else fail Problem.one_rack
}

fn parse_click(words: [Str]) -> Click {
  match words {
    ["view"] => :view
    ["resend"] => :resend
    ["add", count, item] => :change(:add(item, parse_quantity(count)))
    ["remove", count, item] => :change(:remove(item, parse_quantity(count)))
    else => fail Problem.bad_click
  }
}

fn parse_quantity(digits: Str) -> Quantity {
  Quantity.of(digits.parse_digits(10) else fail Problem.bad_quantity) else fail Problem.bad_quantity
}

const digit = ascii_set_where(c => c is '0'..='9')
const letter = ascii_set_where(c => c is 'a'..='z')

table unit_length(unit: Str) -> Duration? {
  "ms" => 1ms
  "s"  => 1s
  "m"  => 1m
  "h"  => 1h
  else => none
}

fn parse_time(word: Str) -> Time? {
  var total = 0s, at = 0
  while at < word.size {
    unit_start = word.skip(at, digit)
    end = word.skip(unit_start, letter)
    count = try word[at..unit_start].parse_digits(10)
    total += try unit_length(word[unit_start..end]) * count
    at = end
  }

  if total <= latest_time { total } else { none }
}
