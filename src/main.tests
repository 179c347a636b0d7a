// The command line and the exit codes, by the real main on a simulated machine. The tests in rules/
// play their scripts with these helpers too.
import server/scenarios { CommandResult, run_command }
import ./audit { Breach }
import ./testing/misdeeds
import ./testing/samples { three_by_two }

// As a script's first line, this opens Ann's session on a1 and c2 in the default shop.
pub const two_teas = "0s ann/1 add 2 tea"

// Runs the command on a new machine.
pub fn buddies(arguments: Str, input: Str = "", files: [(Str, [u8])] = []) -> CommandResult {
  var result = CommandResult {}
  scenarios.run(main, autostart: false, files: files, () => {
    result = run_command(arguments, input: input)
  })

  result
}

// A test's script may have "; " between its lines.
fn try_to_play(cues: Str, options: Str = "") -> CommandResult {
  buddies("play - {options}", input: cues.replace("; ", "\n"))
}

// Returns what a script prints. It has to break no rule.
pub fn play(cues: Str, options: Str = "") -> Text {
  played = try_to_play(cues, options)
  expect played.exit_code == 0 and played.stderr == ""
  played.stdout
}

pub fn last_line_of_story(stdout: Str) -> Text {
  copy stdout.cut_text("\n\n").0.lines().last() else ""
}

// Returns the message that a bad script is refused with.
pub fn refusal_of(cues: Str) -> Text {
  played = try_to_play(cues)
  expect played.exit_code == 2 and played.stdout == ""
  played.stderr
}

// No script can make a server misbehave, so this stands in for main's reading of one.
fn play_misdeed() -> u8 {
  breach = Breach.from_name(Env.args()[0]) else panic("the argument names a breach")
  simulate_and_print(Setup { cluster: three_by_two }, misdeeds.plan(breach), tells_story: false)
}

test "each option goes to its own part of the setup" {
  options = Options {
    racks: 2,
    per_rack: 3,
    seed: 4,
    loss: 5,
    duplicate: 6,
    delay: 7,
    rescue_after: 8s,
    trace: false,
    command: :run(Workload {}),
  }

  expect options.setup(usual_fault: 2) == Setup {
    cluster: Cluster { racks: 2, per_rack: 3 },
    faults: Faults { loss: 5, duplicate: 6, delay: 7 },
    seed: 4,
    rescue_after: 8s,
  }
}

test "bad input exits with 2" with scenarios {
  expect refusal_of("\n1s crash z9") == "buddies: line 2: there's no such server\n"
  expect buddies("play x")
    == CommandResult { exit_code: 2, stderr: "buddies: \"x\": no such file or folder\n" }
  expect buddies("play binary", files: [("binary", [u8(255)])])
    == CommandResult { exit_code: 2, stderr: "buddies: the script isn't UTF-8\n" }
  for option in ["--racks 1", "--racks 27", "--per-rack 0", "--loss 101", "--duration 0s"] {
    expect buddies("run {option}").exit_code == 2
  }
}

test "too many servers in a rack are refused with the true range" with scenarios {
  expect buddies("run --per-rack 256").stderr
    == "buddies: --per-rack must be 1 to 255 (see --help)\n"
}

test "a number that's outside an option's range, at either end, is told that range" with scenarios {
  (option, low, high) = each(
    ("racks", 2, 26),
    ("per-rack", 1, 255),
    ("loss", 0, 100),
    ("duplicate", 0, 100),
    ("delay", 0, 100),
  )

  number = each(low - 1, high + 1)
  expect buddies("run --{option} {number}").stderr.ends_with(" {low} to {high} (see --help)\n")
}

test "a run is repeated by its seed, and tracing doesn't change it" with scenarios {
  command = "run --shoppers 5 --duration 1m --crashes 1"
  plain = buddies(command)
  expect plain.exit_code == 0 and plain.stdout.ends_with("Rules        all held\n")
  traced = buddies("{command} --trace").stdout
  expect traced.ends_with(plain.stdout) and traced.contains(" crashes\n")
  expect buddies("{command} --seed 2").stdout.cut('\n').1 != plain.stdout.cut('\n').1
}

test "a traced run tells the story of its made-up shoppers and trouble" with scenarios {
  ran = buddies(
    "run --shoppers 3 --duration 40s --crashes 1 --rack-outages 0 --splits 1 "
      + "--restarts 1 --retirements 1 --loss 10 --seed 3 --trace"
  )
  expect ran.exit_code == 0 and ran.stderr == ""
  expect ran.stdout == """
         0.812s  a2 opens shopper3's session, with c2 as buddy
         1.773s  shopper3/2 remove 1 rice: confirmed by a2+c2, basket: empty
         9.922s  c2 opens shopper2's session, with b2 as buddy
         9.963s  shopper2/1 add 2 jam: confirmed by c2+b2, basket: 2 jam
        19.222s  shopper3/2 add 3 soap: confirmed by a2+c2, basket: 3 soap
        20.978s  c1 crashes
        22.599s  the network parts c2 a1 b2 from the other servers
        29.813s  the network is whole
        31.554s  shopper2/2 view: confirmed by c2+b2, basket: 2 jam
        37.259s  a2 opens shopper1's session, with b1 as buddy
        37.352s  shopper1/1 view: confirmed by a2+b1, basket: empty
        37.409s  shopper1/1 add 1 rice: confirmed by a2+b1, basket: 1 rice
        37.690s  a restart of a1 is planned
        39.738s  c1 is already down
        39.738s  c1 is retired
        40.967s  a1 goes down for its planned restart
        50.967s  a1 is up, with no baskets

    Basket       shopper3, preserved: 3 soap
    Basket       shopper2, preserved: 2 jam
    Basket       shopper1, preserved: 1 rice

    Shop         6 servers on 3 racks, seed 3, 1m59.005s simulated
    Baskets      3 preserved (0 through a crash), 0 expired, 0 lost, 0 never confirmed
    Clicks       6 confirmed, 0 found the basket gone, 0 unanswered
    Stale notes  0 clicks carried one, 0 redirects sent
    New pairs    0 by promoting the backup, 0 otherwise
    Rescues      0
    One copy     never
    Machines     1 crash, 1 planned restart (longest wait 3.277s), retired: c1
    Messages     2,758 sent, 368 lost, 32 duplicated, 47 delayed
    Rules        all held

    """
}

test "each kind of breach is reported as it happens, and exits with 1" with scenarios {
  breach = each(Breach.all)
  scenarios.run(play_misdeed, autostart: false, () => {
    CommandResult { exit_code, stdout, stderr } = run_command(breach.name)
    expect exit_code == 1 and stderr == ""
    expect stdout.cut_text(" delayed\n").1 == misdeeds.last_lines(breach)
  })
}

test "a rescue can't come sooner than 5 seconds" with scenarios {
  expect buddies("run --rescue-after 4999ms") == CommandResult {
    exit_code: 2,
    stderr: "buddies: --rescue-after: must be at least 5s (see --help)\n",
  }

  expect play("", "--rescue-after 5s").contains("\nRescues      0\n")
}

test "a script may not retire so many servers that the rest are no majority" with scenarios {
  expect refusal_of("4m retire c1; 1m retire a1; 2m retire a1; 3m retire b1\n")
    == "buddies: line 1: the servers that aren't retired would no longer be a majority\n"
  expect refusal_of("1s retire d1\n") == "buddies: line 1: there's no such server\n"
}

test "a run may retire only so many servers as leaves a majority" with scenarios {
  (shop, most) = each(
    ("--racks 2 --per-rack 1", 0),
    ("--racks 3 --per-rack 1", 1),
    ("--racks 3 --per-rack 2", 2),
  )
  command = "run --shoppers 2 --duration 10s --restarts 0 {shop} --trace --retirements"
  allowed = buddies("{command} {most}")
  expect allowed.exit_code == 0 and allowed.stdout.count(" is retired\n") == most
  expect allowed.stdout.contains("\nRescues ") == (most > 0)
  for too_many in [most + 1, Int.max_value()] {
    expect buddies("{command} {too_many}") == CommandResult {
      exit_code: 2,
      stderr: "buddies: --retirements has to leave a majority of the servers (see --help)\n",
    }
  }
}

test "only the letter of one of the shop's racks may follow restart rack" with scenarios {
  expect refusal_of("1s restart rack{each(" d", "", " a b")}")
    == "buddies: line 1: expected the letter of one of the shop's racks, such as a\n"
  expect play("1s restart rack d", "--racks 4").contains("a restart of rack d is planned")
}

test "a control character in place of a rack is refused with the message about racks"
    with scenarios {
  expect refusal_of("1s restart rack \u{1}\n")
    == "buddies: line 1: expected the letter of one of the shop's racks, such as a\n"
}
