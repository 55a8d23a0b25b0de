// These tests run the real main on a simulated machine.
import server/scenarios { CommandResult, check_all_or_nothing, read_file, run_command, write_file }

const decay = "x' = -x\nstart x in [1, 2]\ntarget x in [0.36, 0.74]\ntime 1\n"

fn with_tool(scene: fn()) {
  scenarios.run(main, autostart: false, files: [("decay", decay)], scene)
}

fn refusal(exit_code: u8, message: Str) -> CommandResult {
  CommandResult { exit_code, stderr: "reach: {message}\n" }
}

test "a claim is proved, and its certificate checks with the same report" with scenarios {
  with_tool(() => {
    result = run_command("prove decay --out proof")
    expect result.exit_code == 0 and result.stderr == ""
    [verdict, counts, box] = result.stdout.lines() else panic("{result.stdout}")
    expect verdict == "proved: every trajectory from the starting box is in the target at time 1"
    expect counts.starts_with("verified 1 piece in ")
    expect box.starts_with("  x in [0.367879") and box.contains(", 0.735758")
    expect run_command("check decay proof") == result
  })
}

test "running out of budget is undecided, and so is its certificate" with scenarios {
  with_tool(() => {
    summary = "undecided: the claim may be true or false\nverified 0 pieces in 0 steps, with 1 piece left open\n"
    advice = "the budget ran out, and a larger --budget may decide it\n"
    expect run_command("prove decay --out proof --budget 0")
      == CommandResult { exit_code: 1, stdout: summary + advice }
    expect run_command("check decay proof") == CommandResult { exit_code: 1, stdout: summary }
  })
}

test "a false claim is disproved, and its certificate checks with the same report" with scenarios {
  with_tool(() => {
    write_file("narrow", decay.replace("0.74", "0.73"))
    result = run_command("prove narrow --out proof")
    expect result.exit_code == 3
    expect result.stdout.starts_with(
      "disproved: a trajectory is outside the target at time 1\nit starts in\n  x in [2, 2]\nand ends in\n  x in [0.735758"
    )
    expect run_command("check narrow proof") == result
  })
}

test "a certificate is rejected for a claim that it doesn't prove" with scenarios {
  with_tool(() => {
    expect run_command("prove decay -o proof --order 8").exit_code == 0
    write_file("narrow", decay.replace("0.74", "0.73"))
    expect run_command("check narrow proof")
      == refusal(4, "certificate rejected: line 2: the piece doesn't end inside the target")
    write_file("empty", "")
    expect run_command("check decay empty")
      == refusal(4, "certificate rejected: line 1: the certificate ends without a verdict")
  })
}

test "unusable input ends with 2, and changes no file" with scenarios {
  with_tool(() => {
    write_file("bad", "x' = 1 / x\n")
    expect run_command("prove bad -o proof")
      == refusal(2, "bad problem: line 1, column 10: a polynomial can only be divided by a number")
    expect run_command("prove decay -o ./decay") == refusal(2, "--out names the problem file")
    expect run_command("check decay proof") == refusal(2, "\"proof\": no such file or folder")
    for arguments in [
      "",
      "prove decay",
      "prove decay -o proof --order 3",
      "prove decay -o proof --budget -1",
    ] {
      expect run_command(arguments).exit_code == 2
    }

    expect read_file("proof") is none and read_file("decay") == decay
  })
}

test "whatever fails, the certificate is the old one or the whole new one" with scenarios {
  with_tool(() => {
    expect run_command("prove decay -o proof --budget 0").exit_code == 1
    check_all_or_nothing("prove decay -o proof", reads: ["check decay proof"])
  })
}

// Terminals and most editors show the second target as a line of its own, and y ends far from it.
test "a target that follows a comment and a lone carriage return isn't passed over" with scenarios {
  with_tool(() => {
    write_file("mixed", "{decay}y' = 1\nstart y in [0, 0]\n# and y\rtarget y in [5, 6]\n")
    expect run_command("prove mixed -o proof")
      == refusal(2, "bad problem: line 7, column 8: the control character U+000D isn't allowed")
  })
}

// The solution stays at 1, in the middle of the target, while its rounding errors grow as e^t.
fn balanced(time: Int) -> Text {
  "x' = x - 1\nstart x in [1, 1]\ntarget x in [0, 2]\ntime {time}\n"
}

test "bounds that have outgrown the target aren't just blamed on its edge" with scenarios {
  with_tool(() => {
    write_file("balanced", balanced(40))
    result = run_command("prove balanced -o proof")
    expect result.exit_code == 1
    expect result.stdout.ends_with(
      "a trajectory's bounds cross the target's edge: it may end too near the edge, or have outgrown its precision\n"
    )
  })
}

test "a point that only touches an edge is undecided, and the last line says which edge"
    with scenarios {
  with_tool(() => {
    (wanted, advice) = each(
      ("target x in [0, 2]", "the target's edge: it may end"),
      (
        "always x <= 9\nalways x >= 1\ntarget x in [0, 3]",
        "the edge of the condition on line 4: it may pass",
      ),
    )

    write_file("problem", "x' = 1\nstart x in [1, 1]\n{wanted}\ntime 1\n")
    stdout = "undecided: the claim may be true or false\n"
      + "verified 0 pieces in 0 steps, with 1 piece left open\n"
      + "a trajectory's bounds cross {advice} too near the edge, or have outgrown its precision\n"
    expect run_command("prove problem --out proof") == CommandResult { exit_code: 1, stdout }
  })
}

test "however far its precision is outgrown, the run names that" with scenarios {
  with_tool(() => {
    write_file("balanced", balanced(40 * each(1..=20)))
    result = run_command("prove balanced -o proof")
    expect result.exit_code == 1 and result.stdout.contains("outgrown its precision")
  })
}

const swing = """
  x' = y
  y' = -x - x^2
  start x in [0.99, 1.01]
  start y in [0, 0]
  target x in [0.7, 0.8]
  time 0.5
  """

// The program wrote this in format 1, with no slack. It stands for those that have been shared.
const shared_proof = [
  `{"type":"header","format":1,"variables":["x","y"],"order":16}`,
  `{"type":"piece","box":[{"low":"0.99","high":"1.01"},{"low":"0","high":"0"}],"center":[1,0],"radius":[0.010000000000000233,2.0000000000000003e-120]}`,
  `{"type":"step","from":"0","to":"0.17","enclosure":[{"low":0.9598941964843639,"high":1.010770858515636},{"low":-0.35050945312500426,"high":0.0053924531250034635}],"end":{"center":[0.9713074028354529,-0.3351363021298096],"linear":[[0.009570983326658221,3.3513630443846976e-121],[-0.004994988004067807,1.9147455408704384e-120]],"frame":[[0.8865304626731312,0.4626702267842227],[-0.4626702267842227,0.8865304626731312]],"errors":[0.00001904564555563599,0.00003284305455306129]}}`,
  `{"type":"step","from":"0.17","to":"0.34","enclosure":[{"low":0.8741554530834984,"high":0.9825528510279259},{"low":-0.6758141327483509,"high":-0.3247847590297133}],"end":{"center":[0.8876528306074818,-0.6422370073709367],"linear":[[0.008335823389989542,6.422370286829604e-121],[-0.009393190560936408,1.675580631831253e-120]],"frame":[[0.6860219019186855,-0.7275808890342499],[0.7275808890342499,0.6860219019186855]],"errors":[0.000058283601186269865,0.00004867271220603493]}}`,
  `{"type":"step","from":"0.34","to":"0.5","enclosure":[{"low":0.7509896024505134,"high":0.8982959657551607},{"low":-0.9280885610388213,"high":-0.6282246272934893}],"end":{"center":[0.764758396288219,-0.8852283364971398],"linear":[[0.006563472177442655,8.85228404506402e-121],[-0.012586405211070656,1.3496142178371928e-120]],"frame":[[-0.5225833738933372,-0.8525881874212524],[0.8525881874212524,-0.5225833738933372]],"errors":[0.00008330397888634477,0.00006764031278711389]}}`,
  `{"type":"verdict","verdict":"proved"}`,
].join("\n")

// Checks a certificate that came from elsewhere.
fn run_check(problem: Str, certificate: Str, options: Str = "") -> CommandResult {
  write_file("problem", problem)
  write_file("proof", certificate)
  run_command("check problem proof {options}")
}

// What's printed for `shared_proof`, with these sides.
fn swing_report(x: Str, y: Str) -> CommandResult {
  stdout = "proved: every trajectory from the starting box is in the target at time 0.5\n"
    + "verified 1 piece in 3 steps, ending in\n"
    + "  x in [{x}]\n"
    + "  y in [{y}]\n"
  CommandResult { exit_code: 0, stdout }
}

test "a certificate in format 1 checks with the report that it always had" with scenarios {
  with_tool(() => {
    (x, y) = ("0.758093721504755, 0.771423071071683", "-0.8979211133994421, -0.8725355595948375")
    expect run_check(swing, shared_proof) == swing_report(x, y)
  })
}

test "a certificate in format 1 whose last center has been moved is rejected" with scenarios {
  with_tool(() => {
    moved = shared_proof.replace("-0.8852283364971398", "-0.7852283364971399")
    expect run_check(swing, moved)
      == refusal(4, "certificate rejected: line 5: the solutions may miss the step's end set")
  })
}

test "a certificate is rejected for a condition that's broken between its steps' ends"
    with scenarios {
  with_tool(() => {
    message = "line 3: the step may break the condition on line 7 of the problem"
    expect run_check("{swing}\nnever y in [-0.2, -0.1]\n", shared_proof)
      == refusal(4, "certificate rejected: {message}")
  })
}

const drift = "x' = 2\nstart x in [0, 1]\nalways x >= -0.1\ntarget x in [1.5, 3.5]\ntime 1\n"

// This was written by hand, as someone else's program might write it.
const drift_proof = [
  `{"type":"header","format":3,"variables":["x"],"order":4}`,
  `{"type":"split","axis":0,"at":"1/2"}`,
  `{"type":"piece","box":[{"low":"0","high":"1/2"}],"center":[0.25],"radius":[0.26]}`,
  `{"type":"step","from":"0","to":"1/4","enclosure":[{"low":-1,"high":5}],"end":{"center":[0.75],"linear":[[0.26]],"frame":[[1]],"errors":[0.001]},"weights":[1]}`,
  `{"type":"step","from":"1/4","to":"1","enclosure":[{"low":-1,"high":5}],"end":{"center":[2.25],"linear":[[0.26]],"frame":[[1]],"errors":[0.002]},"weights":[1]}`,
  `{"type":"piece","box":[{"low":"1/2","high":"1"}],"center":[0.75],"radius":[0.26]}`,
  `{"type":"step","from":"0","to":"1","enclosure":[{"low":-1,"high":5}],"end":{"center":[2.75],"linear":[[0.26]],"frame":[[1]],"errors":[0.001]},"weights":[1]}`,
  `{"type":"verdict","verdict":"proved"}`,
]

test "someone else's certificate in format 3 proves a target and a condition" with scenarios {
  with_tool(() => {
    stdout = "proved: every trajectory from the starting box keeps the conditions up to time 1, "
      + "and is then in the target\n"
      + "verified 2 pieces in 3 steps, ending in\n"
      + "  x in [1.98, 3.02]\n"
    expect run_check(drift, drift_proof.join("\n") + "\n", "--digits 3")
      == CommandResult { exit_code: 0, stdout }
  })
}

test "a certificate that says proved with a piece left out is rejected" with scenarios {
  with_tool(() => {
    shorter = "{drift_proof[..5].join("\n")}\n{drift_proof[7]}\n"
    message = "line 6: the verdict is proved, but the lines above it show undecided"
    expect run_check(drift, shorter) == refusal(4, "certificate rejected: {message}")
  })
}

test "a proof says that the conditions are kept, and mentions a target if there is one"
    with scenarios {
  with_tool(() => {
    (text, ending) =
      each((decay, ", and is then in the target"), (decay.replace("target", "#"), ""))
    write_file("bounded", "{text}always x <= 3\n")
    result = run_command("prove bounded -o proof")
    [verdict, counts, box] = result.stdout.lines() else panic("{result.stdout}")
    expect verdict
      == "proved: every trajectory from the starting box keeps the conditions up to time 1{ending}"
    expect counts.starts_with("verified 1 piece in ") and box.starts_with("  x in [0.367879")
    expect result.exit_code == 0 and run_command("check bounded proof") == result
  })
}

test "a window that outlasts the problem is refused by its line" with scenarios {
  with_tool(() => {
    write_file("late", "x' = 1\nstart x in [0, 0]\nalways x <= 5 during [0.5, 1.5]\ntime 1\n")
    expect run_command("prove late --out proof")
      == refusal(2, "bad problem: line 3: the window ends after time 1")
  })
}

const ball = "h' = v\nv' = -10\nstart h in [1, 1]\nstart v in [9.9, 10.1]\ntime 2\n"

test "a breach is reported, and its certificate checks with the same report" with scenarios {
  with_tool(() => {
    write_file("ball", "{ball}always h <= 6.1\ntarget h in [0, 2]\n")
    result = run_command("prove ball --out proof")
    expect result.exit_code == 3 and run_command("check ball proof") == result
    lines = result.stdout.lines()
    expect lines[0].starts_with(
      "disproved: a trajectory breaks the condition on line 6 at time 1.0"
    )
    expect lines[1..5] == ["it starts in", "  h in [1, 1]", "  v in [10.1, 10.1]", "and is then in"]
    expect lines.size == 7 and lines[5].starts_with("  h in [6.100")
  })
}

test "the last line names the condition that leaves a run undecided" with scenarios {
  with_tool(() => {
    write_file("ball", "{ball}always v <= 10.1\nalways h <= 6.11\n")
    result = run_command("prove ball --out proof --budget {each(100, 200_000)}")
    expect result.exit_code == 1 and run_command("check ball proof").exit_code == 1
    expect result.stdout.lines() is [_, _, last] and last.contains("the condition on line 6:")
  })
}

test "a problem with no conditions still gets a certificate in format 2" with scenarios {
  with_tool(() => {
    (text, format) = each((decay, 2), ("{ball}always h <= 6.11\n", 3))
    write_file("problem", text)
    expect run_command("prove problem --out proof").exit_code == 0
    expect read_file("proof") is some(proof) and proof.contains(`"format":` + "{format},")
  })
}

// Both modes have to print this report, and the certificate has to be as it is without the option.
fn expect_shortened(problem: Str, digits: Int, exit_code: u8, report: [Str]) {
  write_file("problem", problem.replace("; ", "\n"))
  expected = CommandResult { exit_code, stdout: report.join("\n") + "\n" }
  expect run_command("prove problem --out proof --digits {digits}") == expected
  expect run_command("check problem proof --digits {digits}") == expected
  expect run_command("prove problem --out plain").exit_code == exit_code
  expect read_file("plain") == read_file("proof")
}

test "a proof's box is shortened, and its certificate still gives the full one" with scenarios {
  with_tool(() => {
    lorenz = "x' = 10*(y - x); y' = x*(28 - z) - y; z' = x*y - 8/3*z; time 2; "
      + "start x in [14.999, 15.001]; start y in [14.999, 15.001]; start z in [35.999, 36.001]; "
      + "target x in [3.42, 3.46]; target y in [5.2, 5.4]; target z in [15.5, 15.7]"
    expect_shortened(lorenz, 4, 0, [
      "proved: every trajectory from the starting box is in the target at time 2",
      "verified 1 piece in 67 steps, ending in",
      "  x in [3.42, 3.46]",
      "  y in [5.276, 5.334]",
      "  z in [15.6, 15.65]",
    ])

    expect run_command("check problem proof").stdout.lines()[2..] == [
      "  x in [3.4204281688450995, 3.459014760034582]",
      "  y in [5.2760320898505935, 5.333673078940366]",
      "  z in [15.60606092537089, 15.642509152662683]",
    ]
  })
}

test "a certificate in format 1 is shortened too" with scenarios {
  with_tool(() => {
    expect run_check(swing, shared_proof, "--digits 3")
      == swing_report("0.758, 0.772", "-0.898, -0.872")
  })
}

test "a proof's shortened box is inside the target" with scenarios {
  with_tool(() => {
    tight = swing.replace("[0.7, 0.8]", "[0.758, 0.8]\ntarget y in [-1, -0.8722]")
    expect run_check(tight, shared_proof, "--digits 2")
      == swing_report("0.758, 0.78", "-0.9, -0.8725")
  })
}

test "a shortened box that's reported as outside shares no point with the target" with scenarios {
  with_tool(() => {
    (digits, x, y) = each((2, "0.54, 0.5404", "-0.85, -0.84"), (1, "0.5, 0.5404", "-0.9, -0.8"))
    turn = "x' = y; y' = -x; start x in [1, 1]; start y in [0, 0]; time 1; target x in [0.541, 0.6]"
    expect_shortened(turn, digits, 3, [
      "disproved: a trajectory is outside the target at time 1",
      "it starts in",
      "  x in [1, 1]",
      "  y in [0, 0]",
      "and ends in",
      "  x in [{x}]",
      "  y in [{y}]",
    ])
  })
}

test "shortened numbers of every size are in the usual style" with scenarios {
  with_tool(() => {
    still = "a' = 0; b' = 0; c' = 0; d' = 0; e' = 0; target a in [0, 20]; time 1; "
      + "start a in [9.9951, 9.9962]; start b in [123456, 654321]; "
      + "start c in [-4.5678e-9, 0.000012345]; start d in [6.0221e23, 6.0222e23]; "
      + "start e in [-0.99951, -0.10051]"
    expect_shortened(still, 3, 0, [
      "proved: every trajectory from the starting box is in the target at time 1",
      "verified 1 piece in 1 step, ending in",
      "  a in [9.99, 10]",
      "  b in [123000, 655000]",
      "  c in [-4.57e-9, 0.0000124]",
      "  d in [6.02e+23, 6.03e+23]",
      "  e in [-1, -0.1]",
    ])
  })
}

test "a counterexample's time and start aren't shortened" with scenarios {
  with_tool(() => {
    expect_shortened("x' = x; start x in [1/3, 1/3]; target x in [5, 6]; time 1.25", 1, 3, [
      "disproved: a trajectory is outside the target at time 1.25",
      "it starts in",
      "  x in [1/3, 1/3]",
      "and ends in",
      "  x in [1, 2]",
    ])
  })
}

// The ball is at 5.375.
test "a breach's box is shortened as far as it still breaks its own condition" with scenarios {
  with_tool(() => {
    (condition, low) =
      each(("always h <= 4", "5.3"), ("always h <= 5.3", "5.37"), ("never h >= 5.3", "5.3"))
    thrown = "h' = v; v' = -10; start h in [1, 1]; start v in [10.125, 10.125]; "
      + "{each("# the next line is broken", "always v <= 11")}; {condition} during [0.625, 0.625]; time 2"
    expect_shortened(thrown, 2, 3, [
      "disproved: a trajectory breaks the condition on line 6 at time 0.625",
      "it starts in",
      "  h in [1, 1]",
      "  v in [10.125, 10.125]",
      "and is then in",
      "  h in [{low}, 5.4]",
      "  v in [3.8, 3.9]",
    ])
  })
}

test "an undecided report isn't shortened" with scenarios {
  with_tool(() => {
    write_file("burst", "x' = x^2\nstart x in [3, 3]\ntarget x in [0, 2]\ntime 1\n")
    result = run_command("prove burst --out proof")
    expect result.exit_code == 1 and result.stdout.contains("past time 0.333")
    expect run_command("prove burst --out proof --digits 1") == result
  })
}

test "digits are a whole number from 1 to 17" with scenarios {
  with_tool(() => {
    expect run_command("prove decay --out good --digits 17") == run_command("check decay good")
    for command in ["prove decay --out proof", "check decay good"] {
      for value in ["0", "18", "-1", "2.5", "1e1", "four", "99999999999999999999", ""] {
        result = run_command("{command} --digits {value}")
        expect result.exit_code == 2 and result.stdout == "" and result.stderr.contains("--digits")
      }
    }

    expect read_file("proof") is none
  })
}
