// Rule 1: a change is confirmed only once two servers on different racks hold it.
import server/scenarios
import ../main { play }
import ../testing/bench { Bench, is_record, is_store, is_stored, with_one_tea }
import ../testing/samples { id, visit }

test "a first request opens the session on two racks, and its repeat is sent there" {
  var (bench, _) = with_one_tea()
  expect bench.holders() == "a1 b1"
  expect bench.click("c2", 1, :add("tea", 1), none) == "moved to a1+b1"
  expect bench.click("a1", 1, :add("tea", 1), none) == "1 tea on a1+b1"
}

test "a minority can't open a session" {
  var bench = Bench.new()
  bench.cut_off = Set.of([id("a2"), id("b2"), id("c2")])
  expect bench.click("a1", 1, :add("tea", 1), none) == ""
  bench.wait(2s)
  expect bench.answered() == "elsewhere" and bench.holders() == ""
}

test "a new pair confirms nothing until a majority has recorded it" {
  var bench = Bench.new()
  bench.is_slow = is_record
  expect bench.click("a1", 1, :add("tea", 1), none) == ""
  (other_witnesses, answer) = each((2, ""), (3, "1 tea on a1+b1"))
  bench.release(other_witnesses)
  expect bench.answered() == answer
}

test "a change waits for a second holder, and a silent buddy is replaced" {
  var (bench, note) = with_one_tea()
  bench.cut_off.add(id("b1"))
  expect bench.click("a1", 2, :add("jam", 1), note) == ""
  bench.wait(1800ms)
  expect bench.answered() == ""
  bench.wait(200ms)
  expect bench.answered() == "1 tea, 1 jam on a1+b2"
}

test "only the buddy's acknowledgment confirms a change" {
  var (bench, note) = with_one_tea()
  bench.cut_off.add(id("b1"))
  expect bench.click("a1", 2, :add("jam", 1), note) == ""
  (from, answer) = each(("b1", "1 tea, 1 jam on a1+b1"), ("b2", ""))
  bench.servers[id("a1")].on_message(id(from), :about(visit, :stored(note.term(), 2)), bench.now)
  bench.settle()
  expect bench.answered() == answer
}

test "a late acknowledgment of an earlier revision confirms nothing" {
  var (bench, note) = with_one_tea()
  bench.cut_off.add(id("b1"))
  expect bench.click("a1", 2, :add("jam", 1), note) == ""
  bench.servers[id("a1")].on_message(id("b1"), :about(visit, :stored(note.term(), 1)), bench.now)
  bench.settle()
  expect bench.answered() == ""
}

test "word from the buddy is too old after 2 seconds, even between ticks" {
  var (bench, note) = with_one_tea()
  bench.is_slow = is_store
  expect bench.click("a1", 2, :add("jam", 1), note) == ""
  (lateness, answer) = each((1999ms, "1 tea, 1 jam on a1+b1"), (2s, ""))
  bench.now += lateness
  bench.release(1)
  expect bench.answered() == answer
}

test "an acknowledgment confirms nothing once its buddy is known to have rebooted" {
  var (bench, note) = with_one_tea()
  bench.is_slow = is_stored
  expect bench.click("a1", 2, :add("jam", 1), note) == ""
  bench.reboot("b1")
  bench.wait(200ms)
  bench.release(1)
  expect bench.holders() == "a1" and bench.answered() == ""
  bench.wait(2s)
  expect bench.holders() == "a1 b1" and bench.answered() == "1 tea, 1 jam on a1+b1"
}

test "clicks that come during a store are answered in turn, and a repeat of one is answered once" {
  var (bench, note) = with_one_tea()
  bench.is_slow = is_store
  for (number, item) in [(2, "jam"), (3, "oil"), (3, "oil"), (4, "rice")] {
    expect bench.click("a1", number, :add(item, 1), note) == ""
  }

  bench.release(1)
  expect bench.answered()
    == "1 tea, 1 jam on a1+b1; 1 tea, 1 jam, 1 oil on a1+b1; 1 tea, 1 jam, 1 oil, 1 rice on a1+b1"
}

test "a network that loses everything confirms nothing" with scenarios {
  stdout = play("0s ann/1 view", "--loss 100")
  expect stdout.contains("30.000s  ann/1 view: no answer, so the tab gives up\n")
  expect stdout.contains("ann, never confirmed\n") and stdout.contains("1 unanswered\n")
}
