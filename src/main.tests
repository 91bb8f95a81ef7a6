// These tests run the real main on a simulated machine.
import server/scenarios { becomes_true, run_command, start_command }

fn with_game(scene: fn()) { scenarios.run(main, autostart: false, scene) }

fn transcript(number: DayNumber, input: [u8]) -> Text {
  outcome = run_command("--day {number}", input: input)
  expect outcome.exit_code == 0 and outcome.stderr == ""
  outcome.stdout
}

test "the game shows its prompt, waits, and answers each line" with scenarios {
  with_game(() => {
    game = start_command("")
    expect becomes_true(1s, () => game.stdout().ends_with("Type seen, heard, ask, help or quit.\n"))
    game.type_text("heard\n")
    expect becomes_true(1s, () => game.stdout().contains("We have waited for this day."))
    game.type_text("quit\n")
    expect game.wait_for_exit(1s) == 0
  })
}

test "a slip only brings the prompt back" with scenarios {
  with_game(() => {
    complaint =
      "That isn't one of the choices. Everyone waits.\nType seen, heard, ask, help or quit.\n"
    clumsy = transcript(1, concat(["\nup\n4\n", [0xff, 0x1b], "\nseen\r\n"]))
    expect clumsy.count(complaint) == 4
    expect clumsy.replace(complaint, "") == transcript(1, "seen\n")
  })
}

test "help repeats the rules and the gap" with scenarios {
  with_game(() => {
    shown = transcript(1, "help\n")
    expect shown.count("Keldic can't state a fact") == 2
    expect shown.count("Keldic must say whether it was seen or heard.") == 2
  })
}

test "a half-filled translation is never delivered" with scenarios {
  with_game(() => {
    expect not transcript(1, "heard\nup\nquit\nwide\n").contains("You tell Ioma")
    expect transcript(1, "heard\nup\nwide\n").contains("Sai tamei taloa ailo ine.")
  })
}

test "a day's number is a positive integer" with scenarios {
  with_game(() => {
    for bad in ["0", "-1", "x", "9223372036854775808"] {
      expect run_command("--day {bad}").exit_code == 2
    }

    expect transcript(Int.max_value(), "ask\n").contains("day 9223372036854775807")
  })
}
