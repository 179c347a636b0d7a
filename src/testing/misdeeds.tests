// Whole runs in which a server breaks a rule, to show that the breach would reach the user.
import ../audit { Breach }
import ../basket { Change, ClickId }
import ../messages { Answer, Confirmation, Reply }
import ../plan { Action, Cue }
import ../session { Term }
import ./cues { cue, cues_of, misdeed }
import ./samples { add_tea, basket_with, id, note_of, visit }

// With seed 1, a1 and c2 hold the basket.
const story = """
  0s ann/1 add 1 tea
  1s ann/1 add 1 tea
  """

// a1 answers this click of Ann's.
fn answer(number: Int, take what: Answer) -> Action {
  misdeed("a1", :reply(Reply { visit, id: ClickId { tab: 1, number }, answer: what }))
}

fn showing(changes: [Change], lifetime: Duration = 30m) -> Answer {
  note = note_of(0s, "a1", "c2")
  :confirmed(Confirmation { note, basket: basket_with(changes), expires: 10s + lifetime })
}

// The misdeed comes at 10 seconds.
pub fn plan(breach: Breach) -> List<Cue> {
  (first, second, third) = (add_tea(1), add_tea(2), add_tea(3))
  false_closure = Term { began: 9s, leader: id("a1") }
  (prelude, deed): (Str, Action) = match breach {
    :confirmed_early => ("10s ann/1 add 1 tea", answer(3, showing([first, second, third])))
    :change_missing => ("10s ann/1 add 1 tea", answer(3, showing([first, second])))
    :older_basket => ("10s ann/1 view", answer(3, showing([first])))
    :applied_twice => ("10s ann/1 resend", answer(3, showing([first, second, third])))
    :early_restart => ("10s restart a1", misdeed("a1", :depart))
    :early_retirement => ("10s retire a1", misdeed("a1", :depart))
    :copy_dropped =>
      ("", misdeed("a1", :send(id("c2"), :about(visit, :record(:closed(false_closure))))))
    :wrong_expiry => ("10s ann/1 view", answer(3, showing([first, second], 5m)))
    :wrongly_gone => ("", answer(2, :gone))
    :came_back => ("11s ann/1 view", answer(2, :gone))
  }

  cues_of("{story}\n{prelude}") + [cue(10s, deed)]
}

// How the report ends. One misdeed can break two rules.
pub fn last_lines(breach: Breach) -> Text {
  lines: List<Str> = match breach {
    :confirmed_early => [
      "10.000s, ann: a change was confirmed before two racks held it",
      "10.000s, ann: a copy went missing without a crash",
    ]
    :change_missing => ["10.000s, ann: a change was confirmed, but isn't in the basket"]
    :older_basket => ["10.000s, ann: an older or a different basket was shown"]
    :applied_twice => [
      "10.000s, ann: a change was confirmed before two racks held it",
      "10.000s, ann: a change was applied twice, or was never made",
      "10.000s, ann: a copy went missing without a crash",
    ]
    :early_restart => [
      "10.000s, ann: a planned restart left fewer than two copies",
      "10.000s, ann: a copy went missing without a crash",
    ]
    :early_retirement => [
      "10.000s, ann: a running server retired, and left fewer than two copies",
      "10.000s, ann: a copy went missing without a crash",
    ]
    :copy_dropped => ["10.011s, ann: a copy went missing without a crash"]
    :wrong_expiry => ["10.000s, ann: a session wasn't kept for 30 minutes from its request"]
    :wrongly_gone => ["10.000s, ann: a good basket was reported gone"]
    :came_back => [
      "10.000s, ann: a good basket was reported gone",
      "11.028s, ann: a basket came back after it was reported gone",
    ]
  }

  lines.map(line => "RULE BROKEN  {line}\n").join("")
}
