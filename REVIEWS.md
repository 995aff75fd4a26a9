# Reviews

## 2027-01-06, of ab667db
Two bugs. The first needs a hard link, and the second an unusual batch. I found none in `replace` itself.

### What I tried
- A million random requests against a model of my own, with names of up to 255 bytes. About 2,000 batches were stopped by a kill, a full disk or an I/O error at a write, sync, rename or removal, and 1,300 left a journal, whose recovery got such faults too. Every reply, `list` and `units` matched.
- Codes and folders that look like options or commands, CRLF, Unicode spaces, a 200 MB line, and closed or full streams.
- Files and journals from three earlier versions, and an older program on a first overlock that was killed, which it refuses.
- A file cut short at six places, a file that can't grow, a folder restored under an idle batch, and links. A symbolic link to the folder works, and one from `codes` to another folder is refused.
- 2.6 million codes, `list` piped into `batch`, and checks beside four writers, which waited 1.3 s at most. Overlocking 5,000 units with the longest names took 0.8 s.

### Bug 1: if `codes` has a hard link in a second folder, a kill loses paying tenants' codes
Say that the office uses `a`, and the gate has been given the same file in `b`. The `strace` line kills a grant halfway through a split.

    gatecodes a init; mkdir b; ln a/codes b/codes
    seq 1000 1338 | sed 's/.*/grant & A1/' | gatecodes a batch
    strace -f -o /dev/null -e inject=pwrite64:signal=KILL:when=3 gatecodes a grant 2000 A1
    seq 1000 1338 | sed 's/.*/check &/' | gatecodes b batch | sort | uniq -c
    gatecodes b grant 3000 B2
    gatecodes a check 1001

**Right answer:** all 339 codes are admitted, or the linked file is refused with exit code 3. SPEC.md says that a paying tenant's code never goes missing, even after a kill in a split, and rule 7 of NOTES.md says that damage is never taken for an answer. Nothing warns against a link, and both folders work until the kill.

**What it did:** about half of the codes got `denied: unknown code`, with no warning (159 to 186, in four runs). The grant in `b` printed `granted B2`, and then the loss was for good: `b` still denied those codes, and the check in `a` exited with 3, as `damaged: the journal belongs to another file, or to another version of this one`.

### Bug 2: a batch that repeats a large unit's change takes minutes, and the gate waits
A script that makes a line for each code, and not for each unit, sends such a batch. The unit has to have thousands of codes, as one for visitors might.

    gatecodes v init; gatecodes v grant 1 A1
    seq 100001 110000 | sed 's/.*/grant & VISITORS/' | gatecodes v batch
    gatecodes v codes VISITORS | sed 's/^[^ ]* [^ ]* /vacate /' | gatecodes v batch

**Right answer:** the same replies in a second or two. One `vacate VISITORS` takes 0.03 s, and NOTES.md says that repeating a change does nothing. It allows two seconds for 5,000 overlocks on a file ten times this size.

**What it did:** it took 170 s. With 5,000 codes it took 38 s, and a `check 1` that began meanwhile waited 37 s. With 2,500 it took 9 s. Likewise, 2,000 lines that overlock one unit of 20,000 codes took 62 s.

### For the owner to decide
I saw each of these. They follow the rules as written, or are gaps that the notes name, but they could hurt someone.
- **Is it safe to send a whole batch again?** README.md says that a change is safe to repeat after exit code 3, but a batch of replacements isn't. With 11 and 12 granted for A1, send `replace 11 22` and `replace 12 11` twice. The second time revokes 11, the code that the tenant has just picked. Or with 11 granted for A1, send `replace 11 22`, `replace 22 33` and `grant 11 B2` twice. Then 22, which A1's tenant had given up, opens the gate for B2.
- **A replacement can lock out someone else.** If 12 is locked out and 13 is another active code of its unit, `replace 12 13` prints `replaced A1`, and 13 is then denied. This is one of the open questions in NOTES.md.
- **A replacement can make another unit unknown.** If A1 was vacated and B2's tenant picks its only old code, `overlock A1` is refused as `unknown unit`.
- **A page that goes back to an older version opens the gate.** I put back the page from before `revoke 11`. Then `check 11` was admitted, and `verify` passed.
- **A copy's journal changes a yard that hasn't changed since it was copied** (the gap in rule 8). I revoked 11, copied the folder, killed a grant of 11 in the copy, and put its journal in the original, which then admitted 11.
- **A journal shows codes that the file hides.** With `codes` at mode 600, a kill left a journal at mode 644, with a code in plain text.
- **The gate waits for a stalled command, with no limit.** A check waited for as long as I held the file's lock, so a command that's suspended while it has the lock would stop the gate.
