# Reviews

## 2027-01-06, of ab667db
Two bugs. The first needs a hard link, and the second an unusual batch. I found none in `replace` itself.

### What I tried
- A million random requests against a model of my own, with names of up to 255 bytes. About 2,000 batches were stopped by a kill, a full disk or an I/O error at a write, sync, rename or removal, and 1,300 left a journal, whose recovery got such faults too. Every reply, `list` and `units` matched.
- Codes and folders that look like options or commands, CRLF, Unicode spaces, a 200 MB line, and closed or full streams.
- Files and journals from three earlier versions, and an older program on a first overlock that was killed, which it refuses.
- A file cut short at six places, a file that can't grow, a folder restored under an idle batch, and links. A symbolic link to the folder works, and one from `codes` to another folder is refused.
- 2.6 million codes, `list` piped into `batch`, and checks beside four writers, which waited 1.3 s at most. Overlocking 5,000 units with the longest names took 0.8 s.

### Bug 1: if `codes` has a hard link in a second folder, a kill loses paying tenants' codes
Say that the office uses `a`, and the gate has been given the same file in `b`. The `strace` line kills a grant halfway through a split.

    gatecodes a init; mkdir b; ln a/codes b/codes
    seq 1000 1338 | sed 's/.*/grant & A1/' | gatecodes a batch
    strace -f -o /dev/null -e inject=pwrite64:signal=KILL:when=3 gatecodes a grant 2000 A1
    seq 1000 1338 | sed 's/.*/check &/' | gatecodes b batch | sort | uniq -c
    gatecodes b grant 3000 B2
    gatecodes a check 1001

**Right answer:** all 339 codes are admitted, or the linked file is refused with exit code 3. SPEC.md says that a paying tenant's code never goes missing, even after a kill in a split, and rule 7 of NOTES.md says that damage is never taken for an answer. Nothing warns against a link, and both folders work until the kill.

**What it did:** about half of the codes got `denied: unknown code`, with no warning (159 to 186, in four runs). The grant in `b` printed `granted B2`, and then the loss was for good: `b` still denied those codes, and the check in `a` exited with 3, as `damaged: the journal belongs to another file, or to another version of this one`.

### Bug 2: a batch that repeats a large unit's change takes minutes, and the gate waits
A script that makes a line for each code, and not for each unit, sends such a batch. The unit has to have thousands of codes, as one for visitors might.

    gatecodes v init; gatecodes v grant 1 A1
    seq 100001 110000 | sed 's/.*/grant & VISITORS/' | gatecodes v batch
    gatecodes v codes VISITORS | sed 's/^[^ ]* [^ ]* /vacate /' | gatecodes v batch

**Right answer:** the same replies in a second or two. One `vacate VISITORS` takes 0.03 s, and NOTES.md says that repeating a change does nothing. It allows two seconds for 5,000 overlocks on a file ten times this size.

**What it did:** it took 170 s. With 5,000 codes it took 38 s, and a `check 1` that began meanwhile waited 37 s. With 2,500 it took 9 s. Likewise, 2,000 lines that overlock one unit of 20,000 codes took 62 s.

### For the owner to decide
I saw each of these. They follow the rules as written, or are gaps that the notes name, but they could hurt someone.
- **Is it safe to send a whole batch again?** README.md says that a change is safe to repeat after exit code 3, but a batch of replacements isn't. With 11 and 12 granted for A1, send `replace 11 22` and `replace 12 11` twice. The second time revokes 11, the code that the tenant has just picked. Or with 11 granted for A1, send `replace 11 22`, `replace 22 33` and `grant 11 B2` twice. Then 22, which A1's tenant had given up, opens the gate for B2.
- **A replacement can lock out someone else.** If 12 is locked out and 13 is another active code of its unit, `replace 12 13` prints `replaced A1`, and 13 is then denied. This is one of the open questions in NOTES.md.
- **A replacement can make another unit unknown.** If A1 was vacated and B2's tenant picks its only old code, `overlock A1` is refused as `unknown unit`.
- **A page that goes back to an older version opens the gate.** I put back the page from before `revoke 11`. Then `check 11` was admitted, and `verify` passed.
- **A copy's journal changes a yard that hasn't changed since it was copied** (the gap in rule 8). I revoked 11, copied the folder, killed a grant of 11 in the copy, and put its journal in the original, which then admitted 11.
- **A journal shows codes that the file hides.** With `codes` at mode 600, a kill left a journal at mode 644, with a code in plain text.
- **The gate waits for a stalled command, with no limit.** A check waited for as long as I held the file's lock, so a command that's suspended while it has the lock would stop the gate.

## 2027-01-06, of c89a4cd
A second look at the same code, where the review above didn't go. Three bugs: the first needs damage from outside the program, the second needs two long batches at once, and the third is small. None is in `replace`. The two above are still open, and I didn't try them again.

### What I tried
- Nine signals, sent to a check that's waiting for either lock and to a batch that's waiting for input. No check of a revoked code exited with 0.
- 67,500 lines that were cut in the middle and delayed by about the 100 ms for which a batch gathers input, on a pipe, a non-blocking pipe and a socket, with stops and continues. Every reply was right.
- `init` killed at each step, with and without `renameat2`, six `init`s at once, and four units racing to pick the same new code. Nothing was lost, and just one unit got the code.
- About 40 spellings of the folder, a yard inside a yard, `--` in each position, a byte-order mark, lone CRs, and a batch that reads its own output.
- Another yard's page or header, an older header, one bad byte, and failing syncs during a check's recovery.
- How long a check waits beside one to eight batches, with up to 3 million codes, and on a slow disk.

### Bug 1: a page of another yard's file is taken for this yard's, and opens the gate
The `dd` line stands for a write that reaches the wrong file, or a copy in place from the wrong yard that stops partway. No kill of this program causes it.

    gatecodes n init; gatecodes n grant 11 A1
    gatecodes s init; gatecodes s grant 99 Z9
    dd if=s/codes of=n/codes bs=4096 skip=1 seek=1 count=1 conv=notrunc
    gatecodes n check 99; gatecodes n check 11; gatecodes n verify

**Right answer:** all three report damage, and exit with 3. Rule 7 of NOTES.md says that damage is never taken for an answer. Its one exception is a page that has gone back to an older version, and this page was never in this file.

**What it did:** 99, which this yard never granted, got `admitted Z9`. The paying tenant's 11 got `denied: unknown code`, and `verify` printed `ok: 1 record, 1 bucket, 0 overflow pages`. The header is trusted in the same way. With another yard's on a file of 5,000 codes, 4,677 were denied as unknown with no warning, though `verify` did notice that.

### Bug 2: beside two batches with slow commits, a check or a revoke is passed over for minutes
The `strace` makes each sync take 0.4 s, like a slow memory card or a busy disk, so a commit takes 1.6 s.

    gatecodes y init; gatecodes y grant 1 A1
    slow='strace -f --seccomp-bpf -o /dev/null -e trace=fsync -e inject=fsync:delay_exit=400ms'
    for n in 1 2; do seq ${n}000000 ${n}149999 | sed 's/.*/grant & B2/' | $slow gatecodes y batch > out$n & done
    sleep 5; for i in 1 2 3; do time gatecodes y check 1; done

**Right answer:** each check is answered after the commits that were ahead of it, in about 3 s. Beside one such batch, none of 38 checks took over 1.4 s. NOTES.md lets a command wait while another has the file, but here the file changes hands about 75 times while the check waits. The comment on `open_locked` says that a batch can't take the file back between its commits while a check waits, and README.md says that any number of commands may run at once.

**What it did:** a check waited 123 s, until the batches ended. It depends on timing. In eight runs, two of them with `revoke 1` in place of the check, three had a wait of over 110 s, one of which was a revoke's. The longest waits in the others were 3 to 15 s. It also happens with no `strace`: on 3 million codes with 20 to a unit, beside four batches of overlocks and releases whose commits took about 0.5 s, a check waited 19 s.

### Bug 3: a folder whose path ends in `/.` is refused
A script gets such a path from `"$PWD/$(dirname "$0")"`.

    gatecodes z init; gatecodes z grant 1 A1; gatecodes z/. check 1

**Right answer:** `admitted A1`, as for `z/`, `z/./` and `z/../z`, which name the same folder.

**What it did:** it exited with 3, which means a failed disk or a damaged file, and printed `"(an invalid path, such as one with a name that's empty, . or .., or contains a slash)": the path or the operation is invalid`. So do `grant` and `init`, and `init` leaves an empty folder behind.

### For the owner to decide
I saw each of these too. They follow the rules as written, or are gaps that the notes name.
- **A check can spoil a backup.** README.md allows a backup while no command is changing the folder, but a check that finds a journal does change it. After a kill in a split, I copied `codes`, ran a check, and then had no journal to copy. The backup denied 183 of 339 paying tenants as `unknown code`. `verify` notices, so should README.md say to stop the gate too, and to verify each backup?
- **One bad byte stops the office, and nothing gets the good records out.** With one of 22 pages damaged, `list`, `overlock` and `vacate` all failed, even for a unit whose code was still admitted. A batch of 201 checks answered none. About 90 grants later, every grant failed, 1,911 in a row.
- **A grant can destroy what an older header hides.** README.md's limit on older pages mentions only codes that come back. With the header from 4,000 grants earlier, a grant printed `granted B` and cut the file from 33 pages to 17.
- **Should a check go on if it finds a journal and can't sync the folder?** README.md says that the gate keeps working on a full disk. When every sync failed as full or read-only, the check exited with 3. I injected those errors, and don't know whether the yard's disk would give them for a folder.
- **A batch that appends to its own input never ends.** With one line in `f`, `batch < f >> f` answered its own replies until it reached the 20 MB limit that I'd set. Without one, it would fill the disk.
- **A unit can hold a Unicode line break.** U+0085 and U+2028 are allowed, so a reader that splits on those, like Python's `splitlines`, can see a grant's reply as `granted A` and then `admitted B`.
