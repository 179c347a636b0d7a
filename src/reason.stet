// The kinds of takeover, and what each may do. They all go through the same stages, so a rescue is
// as safe as any other, even if the primary was only cut off.
//
// A takeover has a cause, which is fixed when it starts. Its session also has a plight, which is
// judged afresh at each decision, since a server may be retired in the middle of any takeover.
import ./session { Term }

// - click: a click is waiting, at a server that can't serve it or whose buddy didn't answer.
// - repair: a holder has found by itself that the session needs a new pair.
// - sweep: a server that's waiting to go has asked for one.
//
// A sweep's takeover may be stuck when one of the session's servers retires. It starts over, or the
// new pair would have to wait for it to time out.
pub table Cause | can_be_rescue: Bool | starts_over_on_retirement: Bool {
  click         | false               | false
  repair        | true                | false
  sweep         | true                | true
}

// - holder_retired: one of the session's pair is retired.
// - abandoned: this server is the buddy, and the primary has been silent for `--rescue-after`. Or
//   it began a rescue, and that broke off.
// - ordinary: neither of those.
//
// A server that's leaving joins no new pair, unless the session can't wait for it to have gone.
pub table Plight | leaver_may_lead: Bool | leaver_may_back_up: Bool {
  holder_retired | true                  | true
  abandoned      | true                  | false
  ordinary       | false                 | false
}

// A takeover is a rescue if it has `rescued`: the term of the pair whose primary is silent or
// retired. It's reported as one. If it breaks off after choosing a buddy, the next try is a rescue
// too, unless a click starts that.
pub data Reason { cause: Cause, rescued: Term? }
