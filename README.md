# gatecodes

This program keeps the gate codes of a self-storage yard. The office uses it to give tenants their codes and to shut them out for unpaid rent, and the gate asks it whether to open. The codes are kept in a folder on disk, and a change that has been acknowledged survives a kill or a power cut at any moment.

## A tenant's stay
Run these commands from the top of a fresh checkout. The comment beside each shows what it prints.

    stet build -o tmp/gatecodes
    tmp/gatecodes tmp/yard init

    # A tenant moves into unit A1, and later picks a new code.
    tmp/gatecodes tmp/yard grant 0042 A1        # granted A1
    tmp/gatecodes tmp/yard check 0042           # admitted A1
    tmp/gatecodes tmp/yard replace 0042 7319    # replaced A1
    tmp/gatecodes tmp/yard check 0042           # denied: revoked

    # The rent goes unpaid, so the office shuts the unit until it's paid.
    tmp/gatecodes tmp/yard overlock A1          # overlocked A1
    tmp/gatecodes tmp/yard check 7319           # denied: overlocked
    tmp/gatecodes tmp/yard release A1           # released A1
    tmp/gatecodes tmp/yard check 7319           # admitted A1

    # The tenant moves out.
    tmp/gatecodes tmp/yard vacate A1            # vacated A1
    tmp/gatecodes tmp/yard check 7319           # denied: revoked
    tmp/gatecodes tmp/yard units                # vacant 0 A1

## Commands
Each command follows the name of the yard's folder, and any number of them may run at once.

| Command | What it does |
|-|-|
| `init` | Makes an empty yard. |
| `grant CODE UNIT` | Lets a code open the gate for a unit. |
| `check CODE` | Says whether the gate should open. |
| `revoke CODE` | Takes a code away. |
| `replace OLD NEW` | Revokes OLD and gives NEW its unit, along with any lockout or overlock. |
| `lockout CODE`, `restore CODE` | Suspends one code, or lifts that lockout. |
| `overlock UNIT`, `release UNIT` | Shuts a unit to all its codes, or lifts just that overlock. |
| `vacate UNIT` | Revokes all of a unit's codes, and lifts any overlock. |
| `batch` | Reads checks and changes from standard input, one on each line, and prints a reply for each. A unit is the rest of its line. |
| `list`, `codes UNIT` | Prints every code, or one unit's, with its status and its unit. |
| `units` | Prints each unit's state, and how many of its codes aren't revoked. |
| `verify` | Reads the whole file, and reports any damage. |

The printed reply is the acknowledgment. To change many units, send all the lines to `batch` without waiting for each reply, since lines that arrive together share one commit and one pass over the file. NOTES.md has the finer rules, such as when a change is refused.

| Exit code | Meaning |
|-|-|
| 0 | The command was done, or the code was admitted. |
| 1 | The command was refused, or the code was denied. |
| 2 | The command isn't valid. |
| 3 | The disk or the output failed, or the file is damaged. A change may have been made. |

After exit code 3, it's safe to repeat a single change, as long as nobody has changed its codes or its unit since. **It isn't safe to send a whole batch again,** because that can revoke a new code or revive an old one. Some of the lines that got no reply may have been carried out too, so look at `list` before you send those.

## Backing up and restoring
1. Stop every command that uses the folder. Stop the gate too, since a check can finish a recovery, which changes the files.
2. Copy the whole folder, including any `journal`, and the empty file whose name ends in `.yard-id`, which identifies the yard. Never delete a journal, and don't make the copy with hard links, as `cp -al` does.
3. Run `verify` on each backup.

To restore a backup, stop everything in the same way, and copy all of it into an empty folder. Don't copy it over a new `init`, which is a different yard.

## Limits
**Damage**
- One damaged page stops the reports and every change to a unit, and there's no way to salvage the rest.
- A page that has gone back to an older version isn't noticed, even by `verify`, so a revoked or overlocked code on it may open the gate. No kill causes that, but a disk that loses a synced write can, and so can a backup that's taken during a change.
- Another yard's page is refused, except in about one pair of yards in four billion. A page from a copy of the same yard isn't noticed. If `codes` is copied without its `.yard-id` file, it works, but wouldn't notice another yard's header and pages that came together.
- A yard from before yards had ids has no `.yard-id` file, and never gains one. It may not notice another yard's page or header, so a stranger may be admitted or a tenant denied while `verify` passes. To get that protection, `init` a new yard and enter the codes again.

**The folder**
- The codes aren't encrypted, so restrict who can read the whole folder. Restricting `codes` alone isn't enough, since each journal is made with the writer's umask.
- If `codes` has a hard link, every command exits with 3 and changes nothing. Remove the link, and not the original. To share a yard, make a symbolic link to its folder.
- A folder whose path ends in `/.` is refused.
- A check that finds a journal exits with 3 if the folder can't be synced.
- Older yards open as they are. But a program from before ids refuses a new yard, and one from before overlocks refuses a yard after its first overlock. So upgrade the gate's program first. src/formats.stet has the details.

**Waiting**
- A suspended command can hold up the gate.
- Overlocking and releasing a large unit by turns in one batch is slow, and the gate waits.
- Commands take their turns in no set order if they come from an older program or another machine, or if the disk can't lock a folder's bytes. They still never use the file during a change.

**Batches**
- A batch with no input exits with 0 even where there's no yard, and one that appends to its own input never ends.
- A unit may hold a Unicode line break, so split replies only at newlines.

## What's proved and what's only tested
The proofs are about commands that succeed. They assume that the file starts out undamaged, that nothing else changes it meanwhile, and that the disk returns what was written. Given that, these are proved:
- Each code has just one record, which is its latest, however the file grows.
- A check admits a code exactly when that record is active, and looks for it only in the code's own bucket.
- A paying tenant's code keeps working, unless that very code is revoked, locked out or replaced, or its unit is overlocked or vacated.
- A revoked code is denied until it's granted again, and a locked-out one until it's restored or granted again. Being picked as a replacement's new code counts as a grant.
- A replacement changes no third code, takes no code that's in use for another unit, and lifts no lockout.
- An overlock, a release or a vacate reaches all of its unit's codes and no others. Nobody is admitted to a unit while it's overlocked.
- A change is saved in a journal before the file is touched, and both are synced before the reply is printed.
- A check or a change prints its own reply, and exits with 0 exactly when it was admitted or accepted. A batch replies in order to the lines that it takes together.

The proofs stop at the calls to the disk, so **surviving a kill or a power cut is only tested.** The tests kill changes at every step on a simulated disk, and then kill their recoveries at every step. They also try power cuts, full disks, failed syncs, and real kills of the built program.

These are only tested too:
- Commands that run at once take turns, in the order that they asked.
- Damage, a hard link, a leftover journal and another yard's pages are refused, and an undamaged file isn't. Each page's checksum is checked whenever it's read.
- The whole `check` command reads just the header and one bucket's chain, unless it finds a journal.
- Arguments and a batch's input are read correctly, and a refusal gives the right reason.
- `init`, `list`, `codes`, `units` and `verify` work, and older formats still open.
- The file grows when it should, holds half a million codes, and meets the time limits in NOTES.md.

To run the proofs and the tests, use `stet prove --thorough` and `stet test --thorough --scripts`.

## How it works
The file `codes` is made of 4 KB pages. Each code is hashed to a bucket, which has a page and may have a chain of overflow pages. When the buckets are three quarters full, the next one in order is split in two. A commit first saves its changed pages as `journal`, then writes them into `codes`, and then removes the journal. Any command that finds a journal finishes that work first. If the disk is too full for that, a check reads those pages from the journal.

AGENTS.md says where each part is in the code.
