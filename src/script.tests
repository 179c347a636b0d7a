import ./testing/samples { id, three_by_two }

fn problem_in(line: Str) -> Problem? {
  _ = parse("0s wait\n{line}", three_by_two) catch bad {
    expect bad.number == 2
    return bad.problem
  }

  none
}

fn line_too_far(lines: Str, racks: Int, per_rack: u8) -> Int? {
  _ = parse(lines.replace("; ", "\n"), Cluster { racks, per_rack }) catch bad {
    expect bad.problem == :no_majority
    return bad.number
  }

  none
}

test "every kind of line is read" {
  text = """
    # Comments and blank lines are skipped.

    0s ann/1 add 2 tea  # So is this.
    500ms zoë/2 remove 1 thé
    1m30s ann/1 view
    1s ann/1 resend
    2h crash a1
    2h start a1
    2h restart c2
    2h restart rack c
    2h retire b1
    2h split a1 b2
    2h heal
    2h wait
    """
  expect parse(text, three_by_two) == [
    Cue { at: 0s, action: :click("ann", 1, :change(:add("tea", 2))) },
    Cue { at: 500ms, action: :click("zoë", 2, :change(:remove("thé", 1))) },
    Cue { at: 90s, action: :click("ann", 1, :view) },
    Cue { at: 1s, action: :click("ann", 1, :resend) },
    Cue { at: 2h, action: :crash(id("a1")) },
    Cue { at: 2h, action: :start(id("a1")) },
    Cue { at: 2h, action: :restart(:server(id("c2"))) },
    Cue { at: 2h, action: :restart(:rack(2)) },
    Cue { at: 2h, action: :retire(id("b1")) },
    Cue { at: 2h, action: :split([id("a1"), id("b2")]) },
    Cue { at: 2h, action: :heal },
    Cue { at: 2h, action: :wait },
  ]
}

test problem_in {
  "8760h wait"                            => none
  "8760h1ms wait"                         => :bad_time
  "9223372036854775807h wait"             => :bad_time
  "5 wait"                                => :bad_time
  "-5s wait"                              => :bad_time
  "5é wait"                               => :bad_time
  "5s"                                    => :bad_action
  "5s dance"                              => :bad_action
  "5s /1 view"                            => :bad_tab
  "5s ann/x view"                         => :bad_tab
  "5s ann/1 add tea"                      => :bad_click
  "5s ann/1 add 0 tea"                    => :bad_quantity
  "5s ann/1 add 99999999999999999999 tea" => :bad_quantity
  "5s crash d1"                           => :bad_server
  "5s crash a1 a2"                        => :one_server
  "5s retire d1"                          => :bad_server
  "5s retire"                             => :one_server
  "5s restart rack"                       => :one_rack
  "5s restart rack d"                     => :one_rack
  "5s restart rack A"                     => :one_rack
  "5s restart rack a1"                    => :one_rack
  "5s restart rack a b"                   => :one_rack
  "5s restart rack a\u{1b}"               => :one_rack
  "5s restart racks"                      => :bad_server
  "5s retire rack a"                      => :one_server
  "5s split"                              => :no_servers
  "5s heal a1"                            => :extra_words
  "5s ann/1 add 1 \u{1b}[2J"              => :unprintable
}

test line_too_far {
  "1s retire a1; 2s retire a1; 3s retire b1; 4s retire b1", 3, 2 => none
  "4m retire c1; 1m retire a1; 2m retire a1; 3m retire b1", 3, 2 => 1
  "# A tie.; 1s retire c1; 1s retire b1; 1s retire a1; 1s retire a2", 3, 2 => 4
  "1s retire a1", 2, 1               => 1
  "1s retire a1; 2s retire b1", 3, 1 => 2
}
