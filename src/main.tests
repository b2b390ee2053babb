// These tests run the real main on a simulated machine.
import server/scenarios { becomes_true, run_command, start_command }

fn on_simulated_machine(steps: fn()) { scenarios.run(main, autostart: false, steps) }

test "it answers each line as it comes, and stops at quit" with scenarios {
  on_simulated_machine(() => {
    process = start_command("", has_terminal: true)
    expect becomes_true(1s, () => process.stdout().contains("Moves: 0"))
    process.type_text("b 6\r")
    expect becomes_true(1s, () => process.stdout().contains("Moves: 1"))
    process.type_text("quit\r")
    expect process.wait_for_exit(1s) == 0
  })
}

test "nothing that comes after quit is answered" with scenarios {
  on_simulated_machine(() => {
    expect run_command("", input: "quit\nlook\n") == run_command("")
  })
}

test "it carries on after bytes that aren't text, and stops at the end of input" with scenarios {
  on_simulated_machine(() => {
    result = run_command("", input: concat([[0xff, 0], "\r\nwait"]))
    expect result.exit_code == 0 and result.stderr == ""
    expect result.stdout.contains("I don't understand") and result.stdout.contains("Moves: 1")
  })
}

test "there's only color on a terminal, and NO_COLOR turns it off" with scenarios {
  on_simulated_machine(() => {
    expect not run_command("").stdout.contains("\u{1b}")
    expect run_command("", input: "quit\r", has_terminal: true).stdout.contains("\u{1b}[1;35m@A@")
    expect not run_command("NO_COLOR=1", input: "quit\r", has_terminal: true).stdout
      .contains("\u{1b}")
  })
}

const readme: [u8] = embed "../README.md"

test "the example in README.md runs as it's shown" with scenarios {
  example = readme.utf8_lossy().split_text("```\n")[1].lines()
  typed = example.filter_map(line => line.strip_prefix("> ")).join("\n")
  printed = example.filter(line => not line.starts_with("> ")).join("\n")
  on_simulated_machine(() => {
    expect run_command("", input: typed).stdout == "{printed}\n\n"
  })
}
