// Rules 2 and 3: an old tab never brings back an older basket, and no change is applied twice.
import server/scenarios { CommandResult }
import ../main { buddies, play }
import ../network { Faults }
import ../plan { Cue }
import ../testing/bench { with_one_tea }
import ../testing/cues { adds, cue }
import ../testing/runs { first_basket, run_plan }
import ../testing/samples { id, three_by_two, visit }

const old_tab: [u8] = embed "../../scripts/old-tab.txt"
const old_tab_story: [u8] = embed "../../test/old-tab.out"
const split: [u8] = embed "../../scripts/split.txt"

test "a request promotes the backup, which doesn't apply a repeat" {
  var (bench, note) = with_one_tea()
  bench.reboot("a1")
  expect bench.click("a1", 1, :add("tea", 1), note) == "elsewhere"
  expect bench.click("b1", 1, :add("tea", 1), note) == "1 tea on b1+a1"
}

test "a replaced primary neither confirms a change nor shows its old basket" {
  var (bench, old_note) = with_one_tea()
  bench.cut_off.add(id("a1"))
  expect bench.click("b1", 2, :add("jam", 1), old_note) == "1 tea, 1 jam on b1+a2"
  bench.cut_off.clear()
  expect bench.click("a1", 3, each(none, :add("oil", 1)), old_note) == "moved to b1+a2"
  expect bench.holders() == "a2 b1"
}

test "an old basket isn't revived after both newer replicas are lost" {
  var (bench, old_note) = with_one_tea()
  bench.cut_off.add(id("a1"))
  expect bench.click("b1", 2, :add("jam", 1), old_note) == "1 tea, 1 jam on b1+a2"
  bench.reboot("b1")
  bench.reboot("a2")
  expect bench.holders() == "a1"
  bench.cut_off.clear()
  expect bench.click("a1", 3, none, old_note) == ""
  bench.wait(2s)
  expect bench.answered() == "gone" and bench.holders() == ""
}

test "a rebooted buddy refuses a store that was meant for its earlier life" {
  var (bench, note) = with_one_tea()
  stale = bench.servers[id("a1")].slots[visit].replica else panic("a1 holds the basket")
  expect bench.click("a1", 2, :add("jam", 1), note) == "1 tea, 1 jam on a1+b1"
  bench.reboot("a1")
  bench.reboot("b1")
  bench.servers[id("b1")].on_message(id("a1"), :about(visit, :store(stale)), bench.now)
  expect bench.click("b1", 3, none, note) == "gone"
}

test "an old tab that resends its form after a rolling restart changes nothing" (seed: Int) {
  restarts = three_by_two.servers().map(each_id => cue(10s, :restart(:server(each_id))))
  clicks = [
    cue(0s, :click("ann", 1, :view)),  // This gets the note that the form will carry.
    adds(1s, "ann"),
    adds(2m, "ann", 2, "jam"),
    cue(3m, :click("ann", 1, :resend)),
  ]
  finished = run_plan(restarts + clicks, seed: seed)
  expect first_basket(finished) == (:preserved, "1 tea, 1 jam") and finished.tally.confirmed == 4
  expect finished.tally.restarts == 6 and finished.tally.stale_clicks == 2
  expect finished.observer.exposures.periods == []
}

test "three tabs that click at once on a bad network each count once" (seed: Int) {
  var cues = List<Cue>()
  for second in 0..10 {
    for tab in 1..=3 { cues.push(adds(1s * second, "ann", tab)) }
  }

  finished = run_plan(cues, Faults { loss: 5, duplicate: 50, delay: 5 }, seed)
  expect finished.tally.confirmed == 30 and first_basket(finished) == (:preserved, "30 tea")
}

test "a form that's sent again after a promotion doesn't bring back what another tab removed"
    with scenarios {
  cues = "0s ann/1 view; 1s ann/1 add 2 tea; 2s ann/2 add 1 jam; 5s crash a1; "
    + "10s ann/2 remove 5 tea; 20s start a1; 30s ann/1 resend"
  expect play(cues) == """
         0.091s  a1 opens ann's session, with c2 as buddy
         0.132s  ann/1 view: confirmed by a1+c2, basket: empty
         1.036s  ann/1 add 2 tea: confirmed by a1+c2, basket: 2 tea
         2.044s  ann/2 add 1 jam: confirmed by a1+c2, basket: 2 tea, 1 jam
         5.000s  a1 crashes
        12.060s  c2 is promoted for ann's session, with b2 as buddy
        12.093s  ann/2 remove 5 tea: confirmed by c2+b2, basket: 1 jam
        20.000s  a1 is up, with no baskets
        30.000s  ann/1 resend (add 2 tea): its note is stale, and says a1+c2
        30.509s  ann/1 resend (add 2 tea): confirmed by c2+b2, basket: 1 jam

    Basket       ann, preserved: 1 jam

    Shop         6 servers on 3 racks, seed 1, 1m30.509s simulated
    Baskets      1 preserved (1 through a crash), 0 expired, 0 lost, 0 never confirmed
    Clicks       5 confirmed, 0 found the basket gone, 0 unanswered
    Stale notes  1 click carried one, 0 redirects sent
    New pairs    1 by promoting the backup, 0 otherwise
    One copy     1 period, 7.044s in all
                 ann on c2: 7.044s from 5.000s, until it had a new buddy
    Machines     1 crash, 0 planned restarts
    Messages     2,730 sent, 0 lost, 0 duplicated, 0 delayed
    Rules        all held

    """
}

test "scripts/old-tab.txt is played from its file, and tells its whole story" with scenarios {
  expect buddies("play old-tab.txt", files: [("old-tab.txt", old_tab)])
    == CommandResult { stdout: old_tab_story.utf8_lossy() }
}

test "a cut-off primary's basket doesn't fork" with scenarios {
  stdout = play(split.utf8_lossy())
  expect stdout.contains("c2 is promoted for ann's session")
  expect stdout.contains("ann, preserved: 1 tea, 1 jam, 1 oil\n")
}
