#!/usr/bin/env python3
"""Real processes get the file in the order that they asked, even if one is killed in line."""
import fcntl
import os
import struct
import subprocess
import time

PROGRAM = os.environ["PROGRAM"]


def is_held(folder, place):
    """A command holds its place by locking that byte of the folder."""
    question = struct.pack("hhqqi4x", fcntl.F_WRLCK, os.SEEK_SET, place, 1, 0)
    answer = fcntl.fcntl(folder, fcntl.F_OFD_GETLK, question)
    return struct.unpack_from("h", answer)[0] != fcntl.F_UNLCK


def wait_until_held(folder, place):
    deadline = time.monotonic() + 60
    while not is_held(folder, place):
        assert time.monotonic() < deadline, f"nobody took place {place}"
        time.sleep(0.005)


subprocess.run([PROGRAM, "yard", "init"], check=True)

# Each reply is right only if the commands before it have had their turns, and none after it has.
exchanges = [("grant 0 A1", "granted A1\n"), ("vacate A1", "")]
for code in range(6):
    exchanges.append((f"check {code}", "admitted A1\n"))
    exchanges.append((f"replace {code} {code + 1}", "replaced A1\n"))

folder = os.open("yard", os.O_RDONLY)
waiting = []
with open("yard/codes") as codes:
    fcntl.flock(codes, fcntl.LOCK_EX)
    for place, (command, _) in enumerate(exchanges):
        arguments = [PROGRAM, "yard", *command.split()]
        waiting.append(subprocess.Popen(arguments, stdout=subprocess.PIPE, text=True))
        wait_until_held(folder, place)
    waiting[1].kill()
    waiting[1].wait()

replies = [process.communicate(timeout=60)[0] for process in waiting]
assert replies == [reply for _, reply in exchanges], replies
