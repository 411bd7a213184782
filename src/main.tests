import server/scenarios { run_command }

test "the game answers each line until it's told to quit" with scenarios {
  scenarios.run(main, autostart: false, () => {
    played = run_command("--cliff 7", input: "rules\nhelp\nquit\nnext\n")
    expect played.exit_code == 0
    for text in ["Quarry H 520", "SUPPLIES.", "list the commands"] {
      expect played.stdout.contains(text)
    }

    expect played.stdout.ends_with("You hand in your notice.\n\n")
    expect run_command("--cliff steep").exit_code == 2
  })
}
