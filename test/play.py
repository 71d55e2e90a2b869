#!/usr/bin/env python3
"""Types into the built program, $PROGRAM, on a pseudo-terminal, and checks what it saves.

The checks know only the supplier's rows and the saved file, so they share no code with the program.
"""
import csv
import fcntl
import itertools
import json
import math
import os
import pty
import random
import select
import signal
import struct
import subprocess
import termios
import time

PROGRAM = os.path.abspath(os.environ["PROGRAM"])
ATTRIBUTES = ["color", "size", "material", "fit", "finish"]
GROUP_EVERYTHING = "an\x15All\r"
SPLIT_THE_FIRST_PAGE = "\x1b[D\x1b[Bx\r"


# Running the program

def take_control():
    """Makes the terminal the program's own, as a shell does, so that closing it sends SIGHUP."""
    os.setsid()
    fcntl.ioctl(0, termios.TIOCSCTTY, 0)


def start(catalog, prepare=None):
    keyboard, terminal = pty.openpty()
    fcntl.ioctl(terminal, termios.TIOCSWINSZ, struct.pack("4H", 24, 80, 0, 0))
    command = [PROGRAM, "items.csv", catalog]
    program = subprocess.Popen(command, stdin=terminal, stdout=terminal, preexec_fn=prepare)
    os.close(terminal)
    wait_for(keyboard, b"Grouper")
    return program, keyboard


def read(keyboard):
    assert select.select([keyboard], [], [], 60)[0], "the program went quiet"
    try:
        return os.read(keyboard, 65536)
    except OSError:
        return b""  # On Linux, this is how a read says that the program has closed the terminal.


def wait_for(keyboard, text):
    output = b""
    while text not in output:
        more = read(keyboard)
        assert more, f"it ended without showing {text}"
        output += more


def wait_for_end(program, keyboard):
    """Reads all that the program still draws, and returns its exit code."""
    while read(keyboard):
        pass
    code = program.wait(60)
    os.close(keyboard)
    return code


def saved_pages(catalog):
    with open(catalog) as file:
        return json.load(file)["pages"]


def play(catalog, keys):
    program, keyboard = start(catalog)
    os.write(keyboard, keys.encode())
    assert wait_for_end(program, keyboard) == 0
    return saved_pages(catalog)


def time_steps(catalog, steps):
    """Types each step's keys, and times how long its text takes to appear. Returns what's saved."""
    program, keyboard = start(catalog)
    for keys, text in steps:
        began = time.monotonic()
        os.write(keyboard, keys.encode())
        wait_for(keyboard, text.encode())
        seconds = time.monotonic() - began
        print(f"{catalog}: {text!r} took {seconds:.2f} s")
        assert seconds < 5
    os.write(keyboard, b"sq")
    assert wait_for_end(program, keyboard) == 0
    return saved_pages(catalog)


# Writing the supplier's file

def write_items(count):
    """Writes products that each have most of their combinations, with a few listed twice."""
    rng = random.Random(count)
    rows = []
    while len(rows) < count:
        name = f"Product{len(rows)}"
        options = [[f"{a}{n}" for n in rng.sample(range(30), rng.randint(1, 3))] for a in ATTRIBUTES]
        for values in itertools.product(*options):
            for _ in range(rng.choices([0, 1, 2], [8, 90, 2])[0]):
                rows.append({"sku": f"S{len(rows)}", "name": name, **dict(zip(ATTRIBUTES, values))})

    with open("items.csv", "w", newline="") as file:
        writer = csv.DictWriter(file, rows[0].keys())
        writer.writeheader()
        writer.writerows(rows[:count])
    return {row["sku"]: row for row in rows[:count]}


def write_tees(colors):
    with open("items.csv", "w") as file:
        file.write("sku,name,color,size\n")
        for n, color, size in itertools.product(range(5000), colors, ["XS", "S", "M", "L", "XL"]):
            file.write(f"{n}-{color}-{size},Tee No{n} - {color} / {size},{color},{size}\n")


def write_slow_items():
    """Writes 50,000 items that take some 10 s to split, and 1 s to put on a page."""
    with open("items.csv", "w") as file:
        file.write("sku,name," + ",".join(f"a{n}" for n in range(20)) + "\n")
        for product in range(5000):
            rng = random.Random(product)
            shared = ",".join(str(rng.randrange(9)) for _ in range(19))
            file.writelines(f"S{product}-{n},P{product},{n},{shared}\n" for n in range(10))


# Checking what's saved

def check(pages, items):
    """Checks the spec's rules, and returns the number of missing combinations."""
    listed = [item["sku"] for page in pages for item in page["for_sale"] + page["flagged"]]
    assert sorted(listed) == sorted(items), "an item is lost, or on two pages"

    missing = 0
    for page in pages:
        entries = page["for_sale"] + page["flagged"]
        values = {a: {items[entry["sku"]][a] for entry in entries} for a in ATTRIBUTES}
        varying = [a for a in ATTRIBUTES if len(values[a]) > 1]
        assert [(c["attribute"], sorted(c["options"])) for c in page["choices"]] == [
            (a, sorted(values[a])) for a in varying
        ]

        by_picks = {}
        for entry in entries:
            assert entry["picks"] == [items[entry["sku"]][a] for a in varying]
            by_picks.setdefault(tuple(entry["picks"]), []).append(entry)
        assert all(len(by_picks[tuple(entry["picks"])]) == 1 for entry in page["for_sale"])
        assert all(len(by_picks[tuple(entry["picks"])]) > 1 for entry in page["flagged"])
        missing += math.prod(len(values[a]) for a in varying) - len(by_picks)
    return missing


def check_tees(pages):
    assert [page["title"] for page in pages] == [f"Tee No{n}" for n in range(5000)]
    for n, page in enumerate(pages):
        assert [len(choice["options"]) for choice in page["choices"]] == [2, 5]
        assert len(page["for_sale"]) == 10 and not page["flagged"]
        assert all(item["sku"].startswith(f"{n}-") for item in page["for_sale"])


# The scenarios

def split_a_page_of_everything():
    """A split keeps every item, and leaves fewer missing combinations."""
    for count in [400, 10_000]:
        items = write_items(count)
        began = time.monotonic()
        whole = play(f"{count}.json", GROUP_EVERYTHING + "sq")
        parts = play(f"{count}.json", SPLIT_THE_FIRST_PAGE + "p\r\r\rsq")
        assert len(whole) == 1 and check(parts, items) < check(whole, items)
        print(f"{count} items were split into {len(parts)} pages in {time.monotonic() - began:.1f} s")


def read_a_long_clash():
    """The last of 10,000 items that all clash can be reached in the clash, and by a search."""
    with open("items.csv", "w") as file:
        file.write("sku,name\n" + "".join(f"TEE-{n},Tee\n" for n in range(10_000)))
    program, keyboard = start("clash.json")
    os.write(keyboard, (GROUP_EVERYTHING + "\x1b[D\x1b[B\ri" + "\x1b[6~" * 100).encode())
    wait_for(keyboard, b"TEE-9999")
    os.write(keyboard, b"\x1b\x1b/9999\ri")
    wait_for(keyboard, b"sku: TEE-9999")
    os.write(keyboard, b"\x1bqn")
    assert wait_for_end(program, keyboard) == 0


def gather_50_000_items():
    """They go on 5,000 pages, from nothing and with half already on their pages."""
    # Grouped by size, each of the other half has all 5,000 pages to choose from.
    settings = [
        ("b\x1b[F\r", "Grouped by size"),
        ("b\x1b[H\r", "Grouped by name"),
        ("a \r", "switched off: color"),
        ("a \r", "all attributes on"),
    ]
    write_tees(["Navy"])
    assert len(play("half.json", "g\rsq")) == 5000
    write_tees(["Navy", "Red"])
    for catalog, totals in [
        ("new.json", "5,000 new pages, 0 joined"),
        ("half.json", "0 new pages, 5,000 joined"),
    ]:
        check_tees(time_steps(catalog, [("g", totals), *settings, ("\r", "Gathered")]))


def rename_on_5000_pages():
    """A name reaches every page, and is still there when they're opened again."""
    write_tees(["Navy", "Red"])
    play("new.json", "g\rsq")
    preview = ("\x1b[D\x1b[Bp", "Choose")
    rename = ("r\x15Midnight\r", "not saved")
    time_steps("new.json", [preview, rename, ("u", "Undid"), rename])
    pages = time_steps("new.json", [preview, ("\rr\x15XXL\r", "not saved")])
    assert len(pages) == 5000
    for page in pages:
        colors, sizes = [choice["options"] for choice in page["choices"]]
        assert colors == ["Midnight", "Red"] and sizes == ["S", "M", "L", "XL", "XXL"]
        assert len(page["for_sale"]) == 10
        for item in page["for_sale"]:
            renamed = item["sku"].replace("Navy", "Midnight").replace("XS", "XXL")
            assert item["picks"] == renamed.split("-")[1:]


def close_the_terminal():
    """It mustn't lose work that wasn't saved."""
    items = write_items(400)
    program, keyboard = start("closed.json")
    os.write(keyboard, GROUP_EVERYTHING.encode())
    wait_for(keyboard, b"Moved")
    os.close(keyboard)
    program.wait(30)
    assert not os.path.exists("closed.json")
    check(saved_pages("unsaved-catalog.json"), items)


def interrupt(keys, closes):
    """Makes a page of every item, types the keys, and closes the terminal or sends SIGTERM."""
    program, keyboard = start("slow.json", take_control)
    os.write(keyboard, GROUP_EVERYTHING.encode())
    wait_for(keyboard, b"to All")
    os.write(keyboard, keys.encode())
    time.sleep(0.5)
    if closes:
        os.close(keyboard)
        assert program.wait(60) == -signal.SIGHUP
    else:
        program.terminate()
        assert wait_for_end(program, keyboard) == -signal.SIGTERM

    [page] = saved_pages("unsaved-catalog.json")
    assert len(page["for_sale"]) == 50_000
    os.remove("unsaved-catalog.json")


def interrupt_a_slow_split():
    """Neither a closed terminal nor SIGTERM may lose the work."""
    write_slow_items()
    interrupt("\x1b[D\x1b[Bx", closes=True)
    interrupt("\x1b[D\x1b[Bx", closes=False)

    # A key that was typed ahead for the split's dialog mustn't remove the page instead.
    interrupt("\x1b[D\x1b[Bxd", closes=False)


# Each has a folder of its own, so that none depends on the files that another left.
for scenario in [
    split_a_page_of_everything,
    read_a_long_clash,
    gather_50_000_items,
    rename_on_5000_pages,
    close_the_terminal,
    interrupt_a_slow_split,
]:
    os.mkdir(scenario.__name__)
    os.chdir(scenario.__name__)
    scenario()
    os.chdir("..")
