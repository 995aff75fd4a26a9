# gatecodes

Keeps a self-storage yard's gate codes, units, lockouts and overlocks in a linear hashing file. A change that has been acknowledged survives a kill or a power cut at any moment.

    stet build -o tmp/gatecodes

    tmp/gatecodes tmp/yard init
    tmp/gatecodes tmp/yard grant 0042 A1    # granted A1
    tmp/gatecodes tmp/yard check 0042       # admitted A1
    tmp/gatecodes tmp/yard lockout 0042     # locked out A1
    tmp/gatecodes tmp/yard check 0042       # denied: locked out
    tmp/gatecodes tmp/yard restore 0042     # restored A1
    tmp/gatecodes tmp/yard revoke 0042      # revoked A1
    printf 'grant 7 B2\ncheck 7\n' | tmp/gatecodes tmp/yard batch
    tmp/gatecodes tmp/yard list             # 0042 revoked A1, and 7 active B2
    tmp/gatecodes tmp/yard verify           # ok: 2 records, 1 bucket, 0 overflow pages

    tmp/gatecodes tmp/yard replace 7 9      # replaced B2
    tmp/gatecodes tmp/yard check 7          # denied: revoked

    tmp/gatecodes tmp/yard overlock B2      # overlocked B2
    tmp/gatecodes tmp/yard check 9          # denied: overlocked
    tmp/gatecodes tmp/yard grant 8 B2       # refused: overlocked
    tmp/gatecodes tmp/yard codes B2         # 7 revoked B2, and 9 overlocked B2
    tmp/gatecodes tmp/yard units            # vacant 0 A1, and overlocked 1 B2
    tmp/gatecodes tmp/yard release B2       # released B2
    tmp/gatecodes tmp/yard vacate B2        # vacated B2

A lockout belongs to a code, and an overlock to a unit. A release lifts only the overlock. A vacate lifts it too, and revokes all of the unit's codes. `units` prints each unit's state, and how many of its codes aren't revoked.

`replace OLD NEW` revokes OLD and gives its unit to NEW, in one commit. NEW takes over any lockout or overlock. It's refused if NEW is OLD, is in use for another unit, or is another of the unit's codes and just one of the two is locked out. It's safe to send it again.

The printed line is the acknowledgment. `batch` takes the changes and `check`, with a unit as the rest of its line. It prints one line for each that it reads, and lines that arrive together share a commit. Any number of commands may run at once.

| Exit code | Meaning |
|-|-|
| 0 | Done, or admitted |
| 1 | Refused, or denied |
| 2 | The command isn't valid |
| 3 | The disk or the output failed, or the file is damaged. A change may have been made, and it's safe to repeat it |

The codes aren't encrypted, so restrict who can read the folder. Back up and restore the whole folder, while no command is changing it, and never delete its `journal`.

## Limits
- A page that has gone back to an older version isn't noticed, since its checksum is still right. A revoked or overlocked code on it may open the gate, and `verify` passes. No kill can cause that, but a disk that loses a synced write can, or a backup that's taken during a change.
- A yard from before yards had ids has no `.yard-id` file. Its files and journals work as they are, and it never gains an id. So another yard's page or header may go unnoticed in it: a stranger's code may open the gate, a tenant's may be denied, and `verify` may pass. To get that protection, `init` a new yard and enter the codes again. Older programs refuse a new yard.
- A copy of a yard has the same id, so a copy's page isn't noticed either. If `codes` is copied without its `.yard-id` file, it works, but wouldn't notice another yard's header and pages that came together.
- `codes` can't have a hard link, as from `ln` or a backup by `cp -al`, since a command that used the other name would miss the journal. Every command refuses such a file with exit code 3, and changes nothing. Remove the link, and not the original, and the yard is whole again. To share a yard, make a symbolic link to its folder.
- The program leaves the files' permissions to the folder's. A journal is made afresh with the writer's umask, so restricting `codes` alone doesn't hide the codes.
- Older programs don't wait in line, and nor does any on a disk that can't lock a folder's bytes, or on another machine. They still never use the file during a change, but they take turns in no set order.
- Files from before overlocks open as they are. After a file's first overlock, older programs refuse it, so upgrade the gate's copy first.

## How it works
- **Pages** (src/pages.stet, src/chains.stet). The file `codes` is made of 4 KB pages, each with a checksum: a header, a page for each bucket, and then the overflow pages. A check reads the header, which says how many buckets there are, and then one bucket's chain.
- **Ids** (src/pages.stet, src/pager.stet). Each page's 32-bit checksum starts from the yard's random key, so another yard's page is unreadable, except in about one pair of yards in four billion. `init` also makes an empty file whose name ends in `.yard-id`, and a header has to match that name. So even another yard's whole `codes` is refused. Restore a backup into an empty folder, and not over a new `init`.
- **Splits** (src/addressing.stet, src/hash_file.stet). When the records would fill more than 75% of the buckets, the next bucket in order is split, in the same commit as the change that caused it.
- **Units** (src/units.stet). A unit that has ever been overlocked has a record of its own in the same file, which a grant or a restore looks up. A change to a unit also rewrites its codes' records in the same commit, so a check or a replacement needs nothing more. There's no index from units to codes: a commit that changes any units finds their codes in one pass over the file. So to change many units, send them to `batch` together, without waiting for each reply. Within a commit, a repeat of a unit's latest change visits only the codes that have changed since. A different change to it visits them all.
- **Commits and recovery** (src/pager.stet). The changed pages are first saved as `journal`, which appears whole or not at all. They're then written into `codes` and synced, the header follows, and the journal is removed. Any command that finds a journal finishes that first. If the disk is too full for that, a check reads them from the journal, so the gate keeps working.
- **Turns** (src/turns.stet). Commands wait in line for the file, and a batch goes to the back after each commit. So a check or a change waits about one commit for each batch that's running. A place in line is a lock on a byte of the folder, so it needs no file, and a kill gives it up.

On the machine that it was built on, a file of a million codes took 23 MB and 13 s to load by `batch`. A grant or a check on it took about 3 ms, including starting the program, and an overlock takes about 0.1 s. On a file of 100,000 codes, a batch overlocks 5,000 units in about 0.3 s, or 0.8 s if every name has 255 bytes.

## What's proved
**Records.** A *transaction* is one command, or the lines that a batch takes together. A file is *sound* if every page is on its bucket's chain, and each code or unit has at most one record, stored once, in its own bucket. A file with one empty bucket is sound. For any transaction that succeeds on a sound file:
- The file stays sound, through every overflow, moved page and split, and each code and unit has its latest record.
- A check admits a code exactly when its latest record is active, and for that record's unit.
- A paying tenant's code stays, unless that very code is revoked, locked out or replaced, or its unit is overlocked or vacated. So it stays when it's named as a replacement's new code.
- A revoked code stays revoked and is denied, unless that very code is granted again. A locked-out code is denied, unless that very code is restored or granted. Being picked as a replacement's new code counts as a grant here. So a release lets in neither kind of code.
- A replacement revokes the old code and gives the new one the unit and status that the old one had, or else changes no record. It changes no third code, gives no tenant's code to another unit, and lifts no lockout. Replacing a locked-out code makes no code active.
- An overlock, release or vacate reaches every code that the unit has at that moment, and changes no other unit's. It's refused exactly when the unit is unknown.
- Nobody is admitted to a unit from when it's overlocked until it's released or vacated, whatever is done to its codes. This relies on a unit and its codes agreeing about the overlock. They do in a file that has never had one, and every transaction keeps it so.

These assume that nothing else changes the file during a transaction, and that the disk returns what was written. They say nothing about a transaction that fails. The following are only tested:
- That commands which run at once take turns, and in what order.
- That a hard link, or another yard's page or header, is refused.
- That a sound file isn't reported as damaged.
- When to split, and the header's total of entry sizes, which decides that.
- Which reason is given when a code is refused or denied.
- `init`, `list`, `codes`, `units` and `verify`.

**Rules.** No change gives a tenant's code to another unit, brings back a revoked code unless it's a grant or a replacement, or opens the gate to a locked-out one unless it's a restore. A replacement is refused in just the cases that NOTES.md lists. Buckets are chosen for splitting in order.

Repeating a change gives a code the same record, and a repeated replacement is accepted. That's proved only if nothing else has changed those codes or their unit in between. So it doesn't cover sending a whole batch again, which can revoke a code that a later line gave out.

**Commits.**
- The journal that a commit saves holds every page that its transaction touched, and its header. A replay writes all of those, each in its place, and writes nothing else.
- A commit doesn't touch the hash file until its journal has been saved, doesn't write the header until the pages have been synced, and doesn't remove the journal until the header has been synced. A reply is printed only after its commit has returned, and a split that failed halfway is never committed.
- A recovery changes no page unless it has read the file's header, and that's the one from just before or just after the journal's commit. That a recovery writes the header only when the pages are in place is only tested.
- No change begins on a file that's longer than its header says, once any journal has been finished.
- Only a missing journal counts as none, and never one that can't be read.
- A page, a header and a journal each read back as they were written, and decoding never panics, whatever the bytes.

The proofs stop at the calls to the disk, so surviving a kill or a power cut is only tested. That includes the next command finding the journal, finishing it, and seeing the file as the last one left it.

**Output.**
- Unless it exits with 3 or crashes, a `grant`, `replace`, `revoke`, `lockout`, `restore`, `check`, `overlock`, `release` or `vacate` prints the engine's reply to that very request, and nothing else. It exits with 0 exactly when the change was accepted or the code was admitted. A command line of two or more words that isn't understood never exits with 0.
- No reply begins with `admitted` unless it's an admission, and none takes two lines.
- For the lines that a batch takes together, it prints one line for each, in order, with that line's own reply, and it never acts on a line as anything but what it spells. Its exit code is at least the worst of theirs, and it fails if its input can't be read.

Reading the command line's words, cutting a batch's input into lines, and accepting every valid line are only tested.

**Reads.** The engine looks up one bucket for each check, which is the code's own, and reads no other bucket's pages to answer it. A change to a code, or a replacement, makes at most two lookups before it writes. Only a transaction that changes a unit searches the file, and just once. Nothing is proved about time, or about how many lookups a unit's change makes. That the whole `check` command reads just the header and one chain is only tested, and it reads more if it finds a journal.

## What's tested
- On a simulated disk, a kill at every step of each split in three rounds, combined with a torn header, or with a second kill or a power cut at every step of its recovery (src/yard.tests). The whole command also runs under power cuts, torn writes, full disks and failed syncs, and beside a second command (src/main.tests).
- An overlock, a release and a vacate each reach all of the unit's codes or none, with a kill at every step and at every step of the recovery (src/yard.tests), and under power cuts and disk errors. A grant or a restore also races an overlock (src/main.tests).
- A replacement is made whole or not at all, with a kill at every step and at every step of the recovery, and can then be sent again (src/yard.tests). It also runs under power cuts and disk errors, and races a lockout, an overlock and a grant of its new code (src/main.tests).
- Recovery after a sync that failed and lost new pages, the refusal of another yard's journal, and that readers and writers wait for each other (src/pager.tests).
- On generated histories, no leftover journal changes a record, even beside a torn header. Nor does a copy's, once the yard has changed since it was copied (src/yard.tests).
- Real SIGKILLs of the built program (test/kill.py), and half a million codes from two writers at once, of which a tenth are then replaced (test/large.sh).
- Changes to 5,000 units in a file of 100,000 codes, with short names and with the longest. With short names, overlocking them has to take two seconds at most (test/units.py).
- A hard link after a kill at every step of a split or of an `init` (src/yard.tests). Generated mixes of two yards' pages, a file that's too long, and yards that are moved or copied (src/main.tests). Files and journals from before yards had ids keep their formats.
- A repeat of a unit's change takes a few reads, whatever comes between (src/yard.tests), and 10,000 of them on 10,000 codes take two seconds at most (test/units.py).
- Beside one to five batches, a check or a change waits one commit for each, and the batches take turns (src/pager.tests). Real processes are served in order, even if one is killed in line (test/turns.py).
- Pages, chains, the hash file and the command each agree with a simple model on generated steps.

## What's checked as it runs
Every page that's read has its checksum, its place and its bucket checked, and its yard too if that has an id. Damage is reported, but not repaired. `verify`, `list`, `codes` and `units` also check that each code is stored once, in the right bucket. With no journal, `verify` and every change refuse a file that's longer than its header says.

A journal is replayed only on a file whose header is the one from just before or just after it, and each commit puts a random stamp in the header, so that no two are alike. If the header is unreadable, as after a power cut, the journal can only supply a new one. The file then has to hold all of the journal's pages already, and to add up to its totals.
