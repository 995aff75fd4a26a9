#!/usr/bin/env python3
"""Sends SIGKILL to the built program as it commits and as it recovers, and checks what's left."""
import os
import random
import subprocess
import time

PROGRAM = os.environ["PROGRAM"]
ROUNDS = 60
rng = random.Random(1)


def run(*arguments):
    done = subprocess.run([PROGRAM, "yard", *arguments], capture_output=True, text=True, timeout=60)
    assert done.returncode == 0, done.stderr
    return done.stdout


def saved_statuses():
    rows = [line.split() for line in run("list").splitlines()]
    assert all(unit == unit_of(code) for code, _, unit in rows)
    return {code: status for code, status, _ in rows}


def unit_of(code):
    """Units are long, so that buckets overflow and split every few grants."""
    return code.ljust(250, "u")


def plan(statuses):
    """Returns changes that the yard will all accept, as (line, code, the code's new status)."""
    held = [code for code, status in statuses.items() if status != "revoked"]
    changes = []
    for _ in range(600):
        verb = rng.choice(["grant", "grant", "grant", "revoke", "lockout", "restore"])
        if verb == "grant" or not held:
            code = f"{rng.getrandbits(64):020}"
            held.append(code)
            changes.append((f"grant {code} {unit_of(code)}\n", code, "active"))
        else:
            code = rng.choice(held)
            if verb == "revoke":
                held.remove(code)
            status = {"revoke": "revoked", "lockout": "locked-out", "restore": "active"}[verb]
            changes.append((f"{verb} {code}\n", code, status))
    return changes


def kill_after(seconds, *arguments, stdin=None):
    """Returns what the command printed before it was killed."""
    with open("out", "w+") as out:
        process = subprocess.Popen([PROGRAM, "yard", *arguments], stdin=stdin, stdout=out)
        time.sleep(seconds)
        process.kill()
        assert process.wait() in (0, -9)
        out.seek(0)
        return out.read()


def run_batch(changes, kill_at):
    with open("in", "w+") as lines:
        lines.writelines(line for line, _, _ in changes)
        lines.seek(0)
        return kill_after(kill_at, "batch", stdin=lines).count("\n")


def check_prefix(statuses, changes, acknowledged, saved):
    """The file has the acknowledged changes, and perhaps the next few, in order."""
    expected = dict(statuses)
    for done, (_, code, status) in enumerate(changes):
        if done >= acknowledged and expected == saved:
            return
        expected[code] = status
    assert expected == saved, "the file doesn't hold the acknowledged changes"


run("init")
statuses = {}
window = 0.02
recoveries = 0
for _ in range(ROUNDS):
    changes = plan(statuses)
    acknowledged = run_batch(changes, rng.uniform(0, window))

    # This keeps the kills inside the batch, however fast the machine is.
    window = window * 0.8 if acknowledged == len(changes) else min(window * 1.1, 0.5)

    if os.path.exists("yard/journal"):
        recoveries += 1
        for _ in range(3):
            kill_after(rng.uniform(0, window / 4), "verify")

    saved = saved_statuses()
    check_prefix(statuses, changes, acknowledged, saved)
    statuses = saved

print(f"{ROUNDS} kills, {recoveries} of which left a journal;", run("verify"), end="")
