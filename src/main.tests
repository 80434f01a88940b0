// These tests run the real main on a simulated machine.
import server/scenarios { run_command }

fn with_tool(scene: fn()) { scenarios.run(main, autostart: false, scene) }

// What the program prints for these lines.
fn played(input: Str, town: Int = 1) -> Text {
  run = run_command("--town {town}", input: input)
  expect run.exit_code == 0 and run.stderr == ""
  run.stdout
}

test "a town's number decides its map, and what the rivals do" with scenarios {
  with_tool(() => {
    expect played("pass\n") == played("pass\n")
    expect run_command("--town 2").stdout.lines()[1..] != played("").lines()[1..]
    expect run_command("").stdout.starts_with("RIVAL STEAM COMPANIES, town ")
  })
}

test "with no number, the town varies" with scenarios {
  with_tool(() => {
    titles = List.filled_by(4, _ => Text(run_command("").stdout.lines()[0]))
    expect Set.of(titles).size > 1
  })
}

test "the help gives the README's prices" with scenarios {
  with_tool(() => {
    output = played("")
    for sentence in [
      "A narrow pipe costs 20 and carries 5 loads. A wide one costs 35 and carries 12.",
      "If your bid loses, you lay that at its list price",
      "bid D3 E3 or D3 D4",
      "send their 12 loads of steam",
      "A house pays 14 for one load.",
      "costs 1 for pumping, and a borrowed one also earns its owner a toll of 3.",
      "In a cold snap a house pays 20, but a bare pipe costs 3 for pumping.",
      "may lag one of its own pipes for 10 coins.",
      "In a snap, a lagged pipe costs 1 for pumping, and its toll is 4.",
      "a lagged pipe, with its owner in lower case",
    ] {
      expect output.contains(sentence)
    }
  })
}

test "the key gives both marks for a thawed street, at the start and on request" with scenarios {
  with_tool(() => {
    output = played("{each("help", "map")}\n")
    expect output.count("\n....  a thawed street ") == 2
    expect output.count("\n  :   a thawed street ") == 2
  })
}

test "a bid plays a round" with scenarios {
  with_tool(() => {
    output = played("bid d3 d4 wide 45\n")
    expect output.contains("You laid a wide pipe in D3-D4 for 45.\n")
    expect output.ends_with(
      "Round 2 of 12 (order: Ember, Flint, You). You have 41 coins. It's mild. Bid or pass?\n"
    )
  })
}

test "a mistake or a question is answered, and doesn't use up the round" with scenarios {
  (line, answer) = each(
    ("bid A1 A2", "A1-A2 is under 4 layers of frost.\n"),
    ("bid D3 D4 wide 34", "A wide pipe costs at least 35.\n"),
    ("bid D3 D4 -20", "A narrow pipe costs at least 20.\n"),
    ("bid D3 D4 9223372036854775807", "as you have only 60.\n"),
    ("dig", "That isn't a command."),
    ("", "That isn't a command."),
    ("survey", "3 houses at E2\n"),
    ("forecast", "11, 12. The other rounds are mild.\n"),
    ("ledger", "\nTotal "),
  )

  with_tool(() => {
    output = played("{line}\n")
    expect output.contains(answer) and output.count("Round 1 of 12") == 2
  })
}

test "the opening and the command give the forecast, and the prompts follow it" with scenarios {
  with_tool(() => {
    output = played("pass\npass\npass\nf\n")
    expect output.count(
      "Forecast: cold snaps in rounds 3, 6, 10, 11, 12. The other rounds are mild.\n"
    ) == 2
    prompts = output.lines().filter(line => line.ends_with("Bid or pass?"))
    expect prompts.map(line => line.contains("It's a cold snap."))
      == [false, false, true, false, false]
    expect prompts.all(line => line.contains("It's mild.") != line.contains("snap"))
  })
}

test "in round 1 there's nothing to lag, and trying costs nothing" with scenarios {
  with_tool(() => {
    output =
      run_command("--town {each(1, 2, -7)}", input: "lag D3 D4\nlag D3 D5\nforecast\n").stdout
    expect output.contains("D3-D4 has no pipe to lag.\n") and output.contains("That's no street.")
    expect output.count(", 11, 12. The other rounds are mild.") == 2
    expect output.count("Round 1 of 12 (order: You, Ember, Flint). You have 60 coins.") == 4
  })
}

test "a street can't be dug twice" with scenarios {
  with_tool(() => {
    output = played("bid d3 d4 wide 45\nbid d3 d4\nbid d3 d2\n")
    expect output.contains("You already have a pipe in D3-D4.\n")
    expect output.contains("Ember already has a pipe in D2-D3.\n")
  })
}

test "help and the map can be shown again, and quit stops the reading" with scenarios {
  with_tool(() => {
    output = played("help\nmap\nquit\npass\n")
    expect output.count("The richest firm wins.") == 2 and output.count("the boiler yard") == 3
    expect output.ends_with("You leave town before the thaw.\n")
  })
}

test "the player can quit in the middle of a game" with scenarios {
  with_tool(() => {
    expect played("pass\npass\nquit\npass\n").ends_with("You leave town before the thaw.\n")
  })
}

test "the game ends by itself after the last round" with scenarios {
  set_time_limit(120s)
  with_tool(() => {
    output = played("pass\n".repeat(13))
    expect output.count("You passed.") == 12
    expect output.lines().last() is some(last) and last.starts_with("Spring has come.")
  })
}

test "town 3 ends as it always has, if the player passes" with scenarios {
  set_time_limit(120s)
  with_tool(() => {
    output = played("pass\n".repeat(12), town: 3)
    expect output.ends_with("\nSpring has come. Flint wins with 1,224 coins.\n")

    // The Total adds up Warm too, so that can be more than the town's 42 houses.
    expect output.contains(
      "\nTotal      80     620      0      80    1311    275      79    1400    236\n"
    )
  })
}

test "Flint may dig at a loss, to harm the others" with scenarios {
  set_time_limit(120s)
  with_tool(() => {
    output = played("pass\n".repeat(12), town: 192)
    last_round = output.cut_text("Round 12 of 12").1 else panic("there are 12 rounds")
    expect last_round.contains("\nFlint laid a narrow pipe in C3-C4 for 20.\n")
    expect last_round.lines()
      .any(line => line.starts_with("Flint ") and line.ends_with(" 213   1117"))
  })
}

test "a question mark gives the help, and doesn't use up the round" with scenarios {
  with_tool(() => {
    expect played("?\n") == played("help\n") and played("?\n").count("Round 1 of 12") == 2
  })
}

test "a bad option is refused" with scenarios {
  with_tool(() => {
    expect run_command("--town north").exit_code == 2
    expect run_command("--help").stdout.contains("usage")
  })
}
