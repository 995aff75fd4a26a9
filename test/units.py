#!/usr/bin/env python3
"""Overlocks, releases and vacates 5,000 units in a file of 100,000 codes, and one large unit
over and over."""
import os
import subprocess
import time

PROGRAM = os.environ["PROGRAM"]
CODES = 100_000
UNITS = 5_000


def run(folder, *arguments, lines=(), exit_code=0):
    """Returns the lines that the command printed."""
    text = "".join(f"{line}\n" for line in lines)
    done = subprocess.run(
        [PROGRAM, folder, *arguments], input=text, capture_output=True, text=True, timeout=120
    )
    assert done.returncode == exit_code, done.stderr
    return done.stdout.splitlines()


def change_all(folder, verb, reply, units):
    """Returns how many seconds the batch took."""
    start = time.monotonic()
    replies = run(folder, "batch", lines=[f"{verb} {unit}" for unit in units])
    seconds = time.monotonic() - start
    assert replies == [f"{reply} {unit}" for unit in units]
    return seconds


def try_yard(folder, width, rounds):
    """Returns the time of the quickest overlock, since other tests share the machine."""
    units = [f"{number:0{width}}" for number in range(UNITS)]
    owners = {f"{number:0{width}}": units[number % UNITS] for number in range(CODES)}
    checks = [f"check {code}" for code in owners]
    run(folder, "init")
    run(folder, "batch", lines=[f"grant {code} {unit}" for code, unit in owners.items()])

    times = []
    for _ in range(rounds):
        times.append(change_all(folder, "overlock", "overlocked", units))
        assert run(folder, "batch", lines=checks, exit_code=1) == ["denied: overlocked"] * CODES
        assert run(folder, "units") == [f"overlocked 20 {unit}" for unit in units]
        change_all(folder, "release", "released", units)

    change_all(folder, "vacate", "vacated", units[::2])
    assert run(folder, "batch", lines=checks, exit_code=1) == [
        f"admitted {unit}" if int(unit) % 2 else "denied: revoked" for unit in owners.values()
    ]
    assert run(folder, "codes", units[0]) == [
        f"{code} revoked {unit}" for code, unit in owners.items() if unit == units[0]
    ]
    assert run(folder, "verify")[0].startswith("ok: 100,000 records")
    return min(times)


def try_repeats(verb, reply):
    """Repeats a change to a unit of 10,000 codes as many times, alone and between other lines."""
    run(verb, "init")
    run(verb, "batch", lines=["grant a A1"] + [f"grant {code} V" for code in range(10_000)])
    for between in [
        {},
        {"check a": "admitted A1"},
        {"overlock A1": "overlocked A1", "release A1": "released A1"},
    ]:
        exchange = {f"{verb} V": f"{reply} V", **between}
        start = time.monotonic()
        replies = run(verb, "batch", lines=list(exchange) * 10_000)
        seconds = time.monotonic() - start
        assert replies == list(exchange.values()) * 10_000
        assert seconds <= 2, f"repeating {list(exchange)} took {seconds:.2f} s"


try_repeats("overlock", "overlocked")
try_repeats("release", "released")
try_repeats("vacate", "vacated")

short = try_yard("short", width=6, rounds=3)
assert short <= 2, f"the overlocks took {short:.2f} s"

# This writes about 170 MB, so its time is mostly the disk's. src/batch.tests checks that such lines
# share a commit, which is what keeps it short.
longest = try_yard("longest", width=255, rounds=1)
print(f"the overlocks took {short:.2f} s, and {longest:.2f} s with the longest names")
