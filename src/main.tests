// These tests run the real main on a simulated machine.
import json
import unix { SignalKind }
import extra/tui
import server/scenarios {
  HostProcess, becomes_true, power_loss, read_file, run_command, set_disk_fault, start_command,
  wait, write_file,
}

const arguments = "items.csv catalog.json"
const tees = "sku,name,color\nT-1,Tee,Red\nT-2,Tee,Blue\n"

fn screen(program: HostProcess) -> Text {
  var pane = tui.Pane.new(80, 24, 0)
  _ = pane.push(program.terminal_output().bytes)
  pane.frame(0).text()
}

// Types the keys, and waits for the screen to show the text.
fn press(program: HostProcess, keys: Str, expected: Str) {
  program.type_text(keys)
  expect becomes_true(1s, () => screen(program).contains(expected))
}

test "it shows the items until q is pressed" with scenarios {
  scenarios.run(main, autostart: false, () => {
    write_file("items.csv", tees)
    program = start_command(arguments, has_terminal: true)
    press(program, "", "T-2")
    program.type_text("q")
    expect program.wait_for_exit(1s) == 0
  })
}

test "it says why it can't start" with scenarios {
  scenarios.run(main, autostart: false, () => {
    expect run_command(arguments).stderr.contains("no such file")

    write_file("items.csv", tees + "T-1,Tee,Green\n")
    refused = run_command(arguments)
    expect refused.exit_code == 1
    expect refused.stderr == "grouper: can't read the items: lines 2 and 4 both have the SKU T-1\n"

    write_file("items.csv", tees)
    expect run_command(arguments).stderr.contains("can't use the terminal")
  })
}

fn open_program() -> HostProcess {
  program = start_command(arguments, has_terminal: true)
  press(program, "", "Product Page Grouper")
  program
}

fn has_page(path: Str, title: Str) -> Bool {
  read_file(path) is some(text) and text.contains("\"title\": \"{title}\"")
}

test "a saved catalog is there at the next start" with scenarios {
  scenarios.run(main, autostart: false, () => {
    write_file("items.csv", tees)
    first = open_program()
    press(first, "an\r", "not saved")
    press(first, "s", "Saved 1 page.")
    first.type_text("q")
    expect first.wait_for_exit(1s) == 0

    second = open_program()
    press(second, "", "2 of 2 items on 1 page")
    second.type_text("q")
    expect second.wait_for_exit(1s) == 0
  })
}

test "quitting with unsaved changes asks first" with scenarios {
  scenarios.run(main, autostart: false, () => {
    write_file("items.csv", tees)
    discarded = open_program()
    press(discarded, "an\rq", "Save before quitting?")
    discarded.type_text("n")
    expect discarded.wait_for_exit(1s) == 0 and read_file("catalog.json") is none

    kept = open_program()
    kept.type_text("an\rqy")
    expect kept.wait_for_exit(1s) == 0 and has_page("catalog.json", "Tee")
  })
}

test "items that the supplier has dropped are named, and the file waits for a save" with scenarios {
  scenarios.run(main, autostart: false, () => {
    write_file("items.csv", tees)
    first = open_program()
    first.type_text("an\rqy")
    expect first.wait_for_exit(1s) == 0
    before = read_file("catalog.json")

    write_file("items.csv", "sku,name,color\nT-1,Tee,Red\n")
    second = open_program()
    press(second, "", "off their pages: T-2")
    press(second, "\rq", "Save before quitting?")
    expect read_file("catalog.json") == before
  })
}

test "a changed price makes the catalog unsaved, and a save writes it" with scenarios {
  scenarios.run(main, autostart: false, () => {
    write_file("items.csv", "sku,name,price\nT-1,Tee,9.00\n")
    first = open_program()
    first.type_text("n\rqy")
    expect first.wait_for_exit(1s) == 0

    write_file("items.csv", "sku,name,price\nT-1,Tee,12.00\n")
    second = open_program()
    press(second, "", "not saved")
    press(second, "s", "Saved 1 page.")
    expect read_file("catalog.json") is some(text) and text.contains(`"price": "12.00"`)
  })
}

test "a catalog that can't be read isn't taken for a new one" with scenarios {
  scenarios.run(main, autostart: false, () => {
    write_file("items.csv", tees)
    write_file("catalog.json/notes.txt", "It's a folder.")
    refused = run_command(arguments, has_terminal: true)
    expect refused.exit_code == 1
  })
}

test "a file that isn't a catalog is left alone, even the supplier's own" with scenarios {
  scenarios.run(main, autostart: false, () => {
    write_file("items.csv", tees)
    refused = run_command("items.csv items.csv", has_terminal: true)
    expect refused.exit_code == 1 and read_file("items.csv") == tees
  })
}

test "a save that fails keeps the old file, and the work stays on the screen" with scenarios {
  scenarios.run(main, autostart: false, () => {
    write_file("items.csv", tees)
    program = open_program()
    press(program, "n\rs", "Saved 1 page.")
    before = read_file("catalog.json")

    set_disk_fault(:full)
    press(program, "n Two\rqy", "Not saved:")
    expect read_file("catalog.json") == before

    set_disk_fault(:ok)
    press(program, "s", "Saved 2 pages.")
    expect has_page("catalog.json", "Tee Two")
  })
}

// Makes a second page and saves it, and returns whether the program then quit as asked.
fn add_page_and_quit() -> Bool {
  program = start_command(arguments, has_terminal: true)
  program.type_text("n Two\rqy")
  exit_code = program.wait_for_exit(1m)
  if exit_code is none { program.signal(:kill) }
  exit_code == 0
}

test "a kill, a power cut or a bad disk leaves the old catalog or the new one" with scenarios {
  scenarios.run(main, autostart: false, () => {
    write_file("items.csv", tees)
    first = open_program()
    first.type_text("n\rqy")
    expect first.wait_for_exit(1s) == 0
    before = read_file("catalog.json")

    was_saved = simulate(add_page_and_quit)
    power_loss()
    if not was_saved and read_file("catalog.json") == before { expect add_page_and_quit() }

    last = open_program()
    press(last, "", "2 of 2 items on 2 pages")
    expect has_page("catalog.json", "Tee Two") and not screen(last).contains("not saved")
  })
}

test "of two workers who save at once, one is asked before replacing the other's" with scenarios {
  scenarios.run(main, autostart: false, () => {
    write_file("items.csv", tees)
    (ann, bo) = (open_program(), open_program())
    ann.type_text("n Ann\rs")
    bo.type_text("n Bo\rs")
    expect becomes_true(5s, () => (screen(ann) + screen(bo)).contains("Replace someone else's"))

    (later, title) = if has_page("catalog.json", "Tee Ann") {
      (bo, "Tee Bo")
    } else {
      (ann, "Tee Ann")
    }

    expect screen(later).contains("Replace someone else's") and not has_page("catalog.json", title)
    press(later, "r", "Saved 1 page.")
    expect has_page("catalog.json", title)
  })
}

test "Ctrl-C or a hangup keeps unsaved work in a file of its own" with scenarios {
  scenarios.run(main, autostart: false, () => {
    write_file("items.csv", tees)
    first = open_program()
    first.type_text("an\r\x03")
    expect first.wait_for_exit(1s) == 130 and has_page("unsaved-catalog.json", "Tee")

    second = open_program()
    press(second, "an Shirt\r", "not saved")
    second.signal(:hup)
    _ = second.wait_for_exit(10s)
    expect has_page("unsaved-catalog-2.json", "Tee Shirt") and read_file("catalog.json") is none
    expect has_page("unsaved-catalog.json", "Tee")
  })
}

test "a rescue that fails says that the work is lost" with scenarios {
  scenarios.run(main, autostart: false, () => {
    write_file("items.csv", tees)
    program = open_program()
    press(program, "an\r", "not saved")
    set_disk_fault(:full)
    signal = each<SignalKind?>(none, :term)
    interrupt(program, signal)
    expect program.wait_for_exit(1m) == if signal is none { 1 } else { 143 }
    expect program.stderr().starts_with("grouper: your unsaved changes are lost: ")
  })
}

test "workers who are cut off at once each keep their work, and are told where" with scenarios {
  scenarios.run(main, autostart: false, () => {
    write_file("items.csv", tees)
    workers = ["Ann", "Bo", "Cy"].map(name => (name, open_program()))
    for (name, program) in workers { press(program, "n {name}\r", "not saved") }
    for (_, program) in workers { program.type_text("\x03") }

    for (name, program) in workers {
      expect program.wait_for_exit(10s) == 130
      told = program.stderr().words().list().last() else panic("it says where the work is")
      expect has_page(told, "Tee {name}")
    }
  })
}

test "rescued work opens as a catalog, and only unsaved work is rescued" with scenarios {
  scenarios.run(main, autostart: false, () => {
    write_file("items.csv", tees)
    first = open_program()
    first.type_text("an\r\x03")
    expect first.wait_for_exit(1s) == 130
    rescued = read_file("unsaved-catalog.json") else panic("the work wasn't saved")

    write_file("catalog.json", rescued)
    second = open_program()
    press(second, "", "2 of 2 items on 1 page")
    press(second, "\x1b[D\x1b[Bds", "Saved 0 pages.")
    second.type_text("\x03")
    expect second.wait_for_exit(1s) == 130 and read_file("unsaved-catalog.json") == rescued
    expect read_file("unsaved-catalog-2.json") is none
  })
}

test "a change can be undone after a save, and that leaves work to save" with scenarios {
  scenarios.run(main, autostart: false, () => {
    write_file("items.csv", tees)
    program = open_program()
    press(program, "an\rs", "Saved 1 page.")
    press(program, "u", "0 of 2 items on 0 pages")
    press(program, "q", "Save before quitting?")
    expect has_page("catalog.json", "Tee")
  })
}

test "a worker who's quitting can keep someone else's changes, or replace them" with scenarios {
  scenarios.run(main, autostart: false, () => {
    write_file("items.csv", tees)
    program = open_program()
    write_file("catalog.json", "theirs")
    press(program, "an\rqyy", "Replace someone else's")
    program.type_text("\x1b")
    expect becomes_true(1s, () => not screen(program).contains("Replace someone else's"))
    expect screen(program).contains("not saved") and read_file("catalog.json") == "theirs"

    program.type_text("qyr")
    expect program.wait_for_exit(1s) == 0 and has_page("catalog.json", "Tee")
  })
}

test "a look at the catalog after a price change doesn't destroy rescued work" with scenarios {
  scenarios.run(main, autostart: false, () => {
    write_file("items.csv", "sku,name,price\nT-1,Tee,9.00\nP-1,Pan,30.00\n")
    first = open_program()
    press(first, "n\rs", "Saved 1 page.")
    first.type_text("n\r\x03")
    expect first.wait_for_exit(1s) == 130 and has_page("unsaved-catalog.json", "Pan")

    write_file("items.csv", "sku,name,price\nT-1,Tee,12.00\nP-1,Pan,30.00\n")
    second = open_program()
    second.type_text("\x03")
    expect second.wait_for_exit(1s) == 130 and has_page("unsaved-catalog.json", "Pan")
  })
}

test "Ctrl-C doesn't save over rescued work that was opened where it lay" with scenarios {
  scenarios.run(main, autostart: false, () => {
    write_file("items.csv", tees)
    first = open_program()
    first.type_text("an\r\x03")
    expect first.wait_for_exit(1s) == 130

    second = start_command("items.csv unsaved-catalog.json", has_terminal: true)
    press(second, "\x1b[D\x1b[Bd", "Removed Tee")
    second.type_text("\x03")
    expect second.wait_for_exit(1s) == 130 and has_page("unsaved-catalog.json", "Tee")
  })
}

test "pressing Ctrl-C again while the disk is slow doesn't lose the work" with scenarios {
  scenarios.run(main, autostart: false, () => {
    write_file("items.csv", tees)
    program = open_program()
    press(program, "an\r", "not saved")
    set_disk_fault(:slow(300ms))
    program.type_text("\x03")
    wait(250ms)

    // The screen is still up during the rescue, so Ctrl-C is only a key. SIGINT can come as well,
    // from another program.
    program.type_text("\x03")
    program.signal(:int)
    expect program.wait_for_exit(1m) == 130 and has_page("unsaved-catalog.json", "Tee")
  })
}

// With none, it's the key Ctrl-C.
fn interrupt(program: HostProcess, signal: SignalKind?) {
  if signal is some(kind) { program.signal(kind) } else { program.type_text("\x03") }
}

test "however it's interrupted, no later request to stop loses the work" with scenarios {
  first = each<SignalKind?>(none, :int, :term, :hup, :quit)
  later = each<SignalKind>(:int, :term, :hup, :quit)
  scenarios.run(main, autostart: false, () => {
    write_file("items.csv", tees)
    program = open_program()
    press(program, "an\r", "not saved")
    set_disk_fault(:slow(300ms))
    interrupt(program, first)
    for _ in 0..100 {
      if program.wait_for_exit(70ms) is not none { break }
      program.signal(later)
    }

    expect program.exit_code() is not none and has_page("unsaved-catalog.json", "Tee")
  })
}

// A disk that hangs holds up the program as a long computation does, in a save or in the rescue.
test "an interruption keeps the work, whatever is going on and however long it takes"
    with scenarios {
  keys = each("", "s", "qy", "g", "n", "\x1b[D\x1b[Bpr")
  (first, is_repeated) = (each<SignalKind?>(none, :int, :term, :hup, :quit), each(false, true))
  scenarios.run(main, autostart: false, () => {
    write_file("items.csv", tees)
    program = open_program()
    press(program, "n\r", "not saved")
    set_disk_fault(:stalled("."))
    program.type_text(keys)
    wait(500ms)
    interrupt(program, first)
    wait(1s)
    if is_repeated { program.signal(:int) }
    wait(1h)

    set_disk_fault(:ok)
    expect program.wait_for_exit(1m) is not none
    expect has_page("unsaved-catalog.json", "Tee") or has_page("catalog.json", "Tee")
  })
}

test "undoing a change whose save failed at the last step leaves work to save" with scenarios {
  scenarios.run(main, autostart: false, () => {
    write_file("items.csv", tees)
    program = open_program()
    press(program, "n\rs", "Saved 1 page.")

    // The new file gets its name, and then its folder can't be synced.
    set_disk_fault(:error_after(1))
    press(program, "n Two\rs", "Not saved:")
    expect has_page("catalog.json", "Tee Two")
    press(program, "uq", "Save before quitting?")
  })
}

// Makes a page and saves it. The new file gets its name, and then its folder can't be synced.
fn fail_after_replacing(program: HostProcess) {
  set_disk_fault(:error_after(1))
  press(program, "n One\rs", "Not saved:")
  expect has_page("catalog.json", "Tee One")
  set_disk_fault(:ok)
}

test "a save doesn't take what a failed one wrote for someone else's changes" with scenarios {
  scenarios.run(main, autostart: false, () => {
    write_file("items.csv", tees)
    program = open_program()
    fail_after_replacing(program)
    press(program, "n Two\rs", "Saved 2 pages.")
    expect has_page("catalog.json", "Tee One") and has_page("catalog.json", "Tee Two")
  })
}

test "someone else's changes after a failed save are still asked about" with scenarios {
  scenarios.run(main, autostart: false, () => {
    write_file("items.csv", tees)
    program = open_program()
    fail_after_replacing(program)
    write_file("catalog.json", "theirs")
    press(program, "n Two\rs", "Replace someone else's")
    program.type_text("\x1b")
    expect becomes_true(1s, () => not screen(program).contains("Replace someone else's"))
    expect read_file("catalog.json") == "theirs"
  })
}

type Trouble = full_disk | failed_sync(good_syncs: Int) | other_worker

test "after any trouble with a save, the screen says so if the file differs" with scenarios {
  trouble = each<Trouble>(:full_disk, :failed_sync(0), :failed_sync(1), :other_worker)
  (change, afterward) = (each("", "n Two\r", "u"), each("", "u", "uu", "n\r"))
  scenarios.run(main, autostart: false, () => {
    write_file("items.csv", tees + "T-3,Tee,Green\n")
    program = open_program()
    press(program, "n\rs", "Saved 1 page.")
    match trouble {
      :full_disk => set_disk_fault(:full, optional: true)
      :failed_sync(good_syncs) => set_disk_fault(:error_after(good_syncs), optional: true)
      :other_worker => write_file("catalog.json", `{"pages": [], "not_on_a_page": []}`)
    }

    for keys in [change, "s", "\x1b", afterward] {
      program.type_text(keys)
      wait(1s)
    }

    set_disk_fault(:ok)
    if not screen(program).contains("not saved") {
      text = read_file("catalog.json") else panic("it was saved")
      expect screen(program).contains("items on {text.count(`"title"`)} page")
    }
  })
}

const sample: [u8] = embed "../examples/supplier.csv"

test "the sample can be gathered, split, shopped and saved as README.md says" with scenarios {
  scenarios.run(main, autostart: false, () => {
    write_file("items.csv", sample)
    program = open_program()
    press(program, "g", "13 new pages")
    press(program, "\r", "400 of 400 items on 13 pages")
    press(program, "\x1b[D\x1b[B\x1b[B\x1b[B\r", "99 of 120 combinations missing")
    press(program, "x", "from 99 to 0.")
    press(program, "\rp\r\r", "SKU    RES-001")
    expect screen(program).contains("Price  51.99")
    press(program, "s", "Saved 14 pages. 6 flagged items are held back from sale.")
    program.type_text("q")
    expect program.wait_for_exit(1s) == 0

    document = json.parse(read_file("catalog.json") else panic("it was saved"))
    titles = document.at("pages").items().map(page => copy page.at("title").text())
    expect titles[2..4] == ["Resort Shirt - Linen", "Resort Shirt - Silk"]
  })
}

test "a page of the sample can be made by hand, split, shopped and saved" with scenarios {
  scenarios.run(main, autostart: false, () => {
    write_file("items.csv", sample)
    program = open_program()
    press(program, "/resort\ran\r", "21 of 400 items on 1 page")
    press(program, "\x1b[D\x1b[B\r", "99 of 120 combinations missing")
    press(program, "x", "from 99 to 0.")
    press(program, "\rp\r\r", "SKU    RES-001")
    press(program, "s", "Saved 2 pages.")
    expect has_page("catalog.json", "Resort Shirt - Linen")
    expect has_page("catalog.json", "Resort Shirt - Silk")
  })
}

// `stet test --thorough` damages the files that a command reads, but not those of a started
// process.
test "an export and a catalog that have every part of their formats are read" with scenarios {
  scenarios.run(main, autostart: false, () => {
    write_file(
      "items.csv",
      """
        \u{feff}SKU;Name;Price;Size;Lid\r
        P-1;"Pan; ""Pro""\";9,50;12";\r
        P-2;Pan;9,50;24 cm;Glass\r
        P-3;Pan;9,50;24CM;glass\r
        ;;;;\r
        T-1;Tee;;2XL;(none)
        """,
    )
    write_file(
      "catalog.json",
      """
        \{"pages": [\{"title": "Pan", "choices": [\{"attribute": "size", "options": ["12", "24"]}],
          "for_sale": [\{"sku": "P-1", "name": "Pan", "price": "9", "picks": ["12"]}],
          "flagged": [\{"sku": "P-2", "name": "Pan", "price": "9", "picks": ["24"]},
            \{"sku": "P-9", "name": "Pan", "price": "9", "picks": ["24"]}],
          "attribute_order": ["lid", "size"], "switched_off": ["lid"]}], "not_on_a_page": ["T-1"]}
        """,
    )

    ended = run_command(arguments, input: "\ram\r\x1b[D\x1b[B\rp\rsq", has_terminal: true)
    expect ended.exit_code == 0
      and read_file("catalog.json") is some(text)
      and text.contains("P-3")
      and not text.contains("P-9")
  })
}

test "a name is saved or rescued like any change, and the supplier's file is left alone"
    with scenarios {
  scenarios.run(main, autostart: false, () => {
    write_file("items.csv", tees)
    first = open_program()
    press(first, "g\rs", "Saved 1 page.")
    press(first, "\x1b[D\x1b[Bpr\x15Cherry\r", "not saved")
    first.type_text("\x03")
    expect first.wait_for_exit(1s) == 130

    second = start_command("items.csv unsaved-catalog.json", has_terminal: true)
    press(second, "\x1b[D\x1b[Bp", "Cherry")
    expect not screen(second).contains("not saved")
    second.type_text("r Pink\rqy")
    expect second.wait_for_exit(1s) == 0 and read_file("items.csv") == tees
    expect read_file("unsaved-catalog.json") is some(text) and text.count(`"Cherry Pink"`) == 3
  })
}

test "a catalog from before options had names opens with nothing to save" with scenarios {
  scenarios.run(main, autostart: false, () => {
    write_file("items.csv", tees)
    write_file(
      "catalog.json",
      "\{\n  \"pages\": [],\n  \"not_on_a_page\": [\n    \"T-1\",\n    \"T-2\"\n  ]\n}\n",
    )
    expect not screen(open_program()).contains("not saved")
  })
}
