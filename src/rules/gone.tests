// Rule 6: once a shopper is told that a basket is gone, it stays gone.
import server/scenarios
import ../main { play }
import ../testing/bench { with_one_tea }
import ../testing/cues { adds, cue }
import ../testing/runs { first_basket, run_plan }
import ../testing/samples { three_by_two }

const double_crash: [u8] = embed "../../scripts/double-crash.txt"

test "a power cut loses the basket, and the shopper is told" {
  ids = three_by_two.servers()
  outage =
    ids.map(each_id => cue(5s, :crash(each_id))) + ids.map(each_id => cue(9s, :start(each_id)))
  finished = run_plan(outage + [adds(0s, "ann"), adds(20s, "ann", item: "jam")])
  expect first_basket(finished) == (:lost, "1 tea") and finished.tally.told_gone == 1
}

test "an expired session is cleared out, and its first request can't open it again" {
  var (bench, _) = with_one_tea()
  bench.wait(30m + 2s)
  expect bench.holders() == ""
  bench.wait(30m)
  expect bench.servers.all((_, each_server) => each_server.slots.is_empty())
  expect bench.click("a1", 1, :add("tea", 1), none) == "gone"
}

test "after a double crash, the basket is gone and its older copy stays buried" with scenarios {
  stdout = play(double_crash.utf8_lossy())
  expect stdout.contains("ann/2 view: the basket is gone\n")
  expect stdout.contains("ann, lost: 1 tea, 1 jam\n") and stdout.ends_with("all held\n")
}
