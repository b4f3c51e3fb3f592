#!/usr/bin/env python3
"""Times replays in which many contacts share a number. Each may take twice as long as its twin.

It tests the built program, $PROGRAM, and runs in an empty folder.
"""
import os
import subprocess
import sys
import time
from pathlib import Path

STAND_IN = "999-999-9999"


def contacts(size, is_shared, is_nameless):
    rows = ["id,first_name,last_name,phone,language"]
    for i in range(size):
        name = "," if is_shared(i) and is_nameless else f"Al,Wu{i}"
        phone = STAND_IN if is_shared(i) else f"202{i:07}"
        rows.append(f"V{i},{name},{phone},English")
    return rows


def log(first_events, talked_with):
    rows = ["time,event,volunteer,record,language,due,into"]
    rows += [f"2027-01-05 18:00,{event}" for event in first_events]
    for i in talked_with:
        rows += [f"2027-01-05 18:00,asks,Ann,V{i},English,,", f"2027-01-05 18:00,talked,Ann,V{i},,,"]
    return rows


def write(name, files):
    for suffix, rows in zip(["contacts", "log"], files):
        Path(f"{name}.{suffix}").write_text("\n".join(rows) + "\n")


def start(name):
    with open(f"{name}.out", "w") as out:
        files = ["--contacts", f"{name}.contacts", "--log", f"{name}.log"]
        return subprocess.Popen([os.environ["PROGRAM"], *files], stdout=out)


def keeps_up(title, files, twin_files):
    """The two run side by side, so that a busy machine slows both."""
    write("shared", files)
    write("twin", twin_files)
    began = time.monotonic()
    shared, twin = start("shared"), start("twin")
    twin.wait()
    twin_seconds = time.monotonic() - began
    try:
        shared.wait(timeout=twin_seconds)
    except subprocess.TimeoutExpired:
        shared.kill()
        shared.wait()
        print(f"{title}: it took more than twice its twin's {twin_seconds:.1f} s")
        return False

    assert shared.returncode == twin.returncode == 0, title
    assert Path("shared.out").read_text().startswith("The two versions differed on 0 of "), title
    return True


def cases():
    calls = log([], [i for i in range(150) if i % 3 != 2])
    yield (
        "every third of 200,000, each with a surname",
        (contacts(200_000, lambda i: i % 3 == 2, is_nameless=False), calls),
        (contacts(200_000, lambda i: False, is_nameless=False), calls),
    )

    nameless = contacts(20_000, lambda i: i < 2000, is_nameless=True)
    yield (
        "the last of 2,000 with no name writes in",
        (nameless, log(["write_in,,V1999,,,"], range(2000, 2500))),
        (nameless, log(["write_in,,V0,,,"], range(2000, 2500))),
    )

    # Whatever keeps a large family from being rung, and wherever in it that is, it costs little.
    for title, events in [
        ("writes in", ["write_in,,{id},,,"]),
        ("is on a call", ["asks,Ben,{id},English,,"]),
        ("has just talked", ["asks,Ben,{id},English,,", "talked,Ben,{id},,,"]),
        ("is owed a callback", ["asks,Ben,{id},English,,", "call_back,Ben,{id},English,2027-02-01 18:00,"]),
    ]:
        calls = log([event.format(id="V9999") for event in events], range(10_000, 10_050))
        yield (
            f"the last of 10,000 with no name {title}",
            (contacts(50_000, lambda i: i < 10_000, is_nameless=True), calls),
            (contacts(50_000, lambda i: False, is_nameless=False), calls),
        )


results = [keeps_up(*case) for case in cases()]
sys.exit(0 if all(results) else 1)
