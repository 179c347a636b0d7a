// What a server may forget, and when. All of this is for the claims in server.stet, and none of it
// runs. Its time limits are NOTES.md's, and not the code's.
part of server

spec fn forgets_nothing(before: Map<Visit, Slot>, after: Map<Visit, Slot>) -> Bool {
  every visit, earlier in before {
    after.get(visit) is some(later) and keeps_word(earlier, later) and keeps_copy(earlier, later)
  }
}

// A copy may go once it has expired, and the whole slot an hour after its latest promise.
spec fn forgets_only_expired(before: Map<Visit, Slot>, after: Map<Visit, Slot>, now: Time) -> Bool {
  every visit, earlier in before {
    now >= earlier.promised.began + 30m + 30m
      or (after.get(visit) is some(later)
        and keeps_word(earlier, later)
        and (keeps_copy(earlier, later) or (earlier.replica is some(held) and now >= held.expires)))
  }
}

spec fn keeps_word(earlier: Slot, later: Slot) -> Bool {
  later.promised >= earlier.promised
    and if earlier.outcome is some(first) {
      later.outcome is some(second) and second.term() >= first.term()
    }
}

// Until word comes that a later takeover has finished, a copy gives way only to a newer one, and
// its expiry is never brought forward.
spec fn keeps_copy(earlier: Slot, later: Slot) -> Bool {
  if earlier.replica is some(held) {
    (later.outcome is some(outcome) and outcome.term() > held.term())
      or (later.replica is some(next)
        and next.expires >= held.expires
        and (next.prolongs(held) or (next.term(), next.revision) > (held.term(), held.revision)))
  }
}
