import server/scenarios { run_command }
import ./fixtures { play }

test "the game answers each line until it's told to quit" with scenarios {
  scenarios.run(main, autostart: false, () => {
    played = run_command("--cliff 7", input: "rules\nhelp\nquit\nnext\n")
    expect played.exit_code == 0
    for text in ["Quarry H 520", "SUPPLIES.", "list the commands"] {
      expect played.stdout.contains(text)
    }

    expect played.stdout.ends_with("You hand in your notice.\n\n")
    expect run_command("--cliff steep").exit_code == 2
  })
}

const readme: Str = embed "../README.md"

test "the README's game runs as shown" {
  var firm = Company(1), reply = "", outputs = 0
  for block in readme.split_text("```") {
    if block.strip_prefix("input\n") is some(typed) {
      reply = play(edit firm, typed.lines().join(";")).lines.join("\n") + "\n"
    } else if block.strip_prefix("output\n") is some(shown) {
      expect reply.contains(shown)
      outputs += 1
    }
  }

  expect outputs > 0
}
