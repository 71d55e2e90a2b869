// These tests run the real main on a simulated machine.
import extra/tui
import server/scenarios { HostProcess, becomes_true, run_command, start_command, write_file }

const tees = "sku,name,color\nT-1,Tee,Red\nT-2,Tee,Blue\n"

fn screen(program: HostProcess) -> Text {
  var pane = tui.Pane.new(80, 24, 0)
  _ = pane.push(program.terminal_output().bytes)
  pane.frame(0).text()
}

// Types the keys, and waits for the screen to show the text.
fn press(program: HostProcess, keys: Str, expected: Str) {
  program.type_text(keys)
  expect becomes_true(1s, () => screen(program).contains(expected))
}

test "it shows the items until q is pressed" with scenarios {
  scenarios.run(main, autostart: false, () => {
    write_file("items.csv", tees)
    program = start_command("items.csv", has_terminal: true)
    press(program, "", "T-2")
    program.type_text("q")
    expect program.wait_for_exit(1s) == 0
  })
}

test "it says why it can't start" with scenarios {
  scenarios.run(main, autostart: false, () => {
    expect run_command("items.csv").stderr.contains("no such file")

    write_file("items.csv", tees + "T-1,Tee,Green\n")
    refused = run_command("items.csv")
    expect refused.exit_code == 1
    expect refused.stderr == "grouper: can't read the items: lines 2 and 4 both have the SKU T-1\n"

    write_file("items.csv", tees)
    expect run_command("items.csv").stderr.contains("can't use the terminal")
  })
}
