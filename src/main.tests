// These tests run the real main on a simulated machine.
import server/scenarios { run_command }

fn with_game(scene: fn()) { scenarios.run(main, autostart: false, scene) }

test "a sitting shows the page, answers each line, and ends with its input" with scenarios {
  with_game(() => {
    result = run_command("--seed 7", input: "why 1\nnonsense\n\nnext 2\nhelp\nmemo\n")
    expect result.exit_code == 0 and result.stderr == ""
    for expected in ["Pay the staff.", "Payroll reads", "no such order", "COPY 4 OF", "ORDERS"] {
      expect result.stdout.contains(expected)
    }

    expect result.stdout.ends_with("You lay down the brush at copy 4. The seed was 7.\n")
  })
}

test "nothing is answered after 'quit'" with scenarios {
  with_game(() => {
    result = run_command("--seed 1", input: "quit\nmemo\n")
    expect result.exit_code == 0
    expect result.stdout.ends_with("dabs.\n\nYou lay down the brush at copy 1. The seed was 1.\n")
  })
}

test "the same seed and orders give the same reign, and another seed doesn't" with scenarios {
  with_game(() => {
    first = run_command("--seed 7", input: "next 30\n").stdout
    expect run_command("--seed 7", input: "next 30\n").stdout == first
    expect run_command("--seed 8", input: "next 30\n").stdout.lines()[1..] != first.lines()[1..]
  })
}

test "the seed is optional, and has to be a number" with scenarios {
  with_game(() => {
    expect run_command("").stdout.starts_with("THE HUNDREDTH COPY (seed ")
    refused = run_command("--seed stag")
    expect refused.exit_code == 2 and refused.stdout == "" and refused.stderr.contains("integer")
  })
}
