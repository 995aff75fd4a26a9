# Notes

## Rules that must always hold
1. Once a change is acknowledged, it's never lost, whenever the program is killed: in a split, or in the recovery from an earlier kill.
2. Every change is made whole or not at all, whenever the program is killed. That covers both codes of a replacement, and all the codes of a unit that's overlocked, released or vacated.
3. A kill alone never leaves a yard refused.
4. A paying tenant's code never goes missing, and never comes to stand for another unit. Replacing another code never stops it working.
5. An overlock, release or vacate never changes another unit's codes.
6. The gate opens only for a code whose latest committed record is active and not locked out. No code of an overlocked unit opens it, whatever is done to that unit's codes meanwhile.
7. A revoked code never comes back, even by a release, unless someone grants it again. Picking it as the new code in a replacement counts as that.
8. Neither a release nor a replacement lifts a lockout. The code that replaces a locked-out one is locked out until it's restored.
9. A check finds the record by reading just the code's bucket and its chain.
10. Damage is never taken for an answer: a command that would rely on it reports it and changes nothing. Another yard's page or header is damage, and so is its whole `codes` in a new yard's folder. The only exceptions are the limits in README.md: a page that has gone back to an older version, a copy's page, and another yard's in a yard with no id.
11. A leftover journal never changes a record. Nor does a copy's, once the yard has changed since it was copied.

## Other rules
- A code or a unit is 1 to 255 bytes of UTF-8, with no ASCII control characters. A code has no spaces, and a unit has none at either end. On the command line, put `--` before one that looks like an option, as in `check -- -x`.
- Codes and units are compared exactly: `0042` isn't `42`, and `a1` isn't `A1`. A code that's spelled like a unit has nothing to do with it.
- Only `init` makes a file, so that a mistyped folder is an error and not an empty yard. It never replaces one.
- A grant is refused if the code is in use for another unit, or is locked out. To move a code, revoke it first. A revoked code may be granted for any unit, and then belongs to that one alone.
- In `replace OLD NEW`, NEW may be a revoked code of any unit, or one that OLD's unit has already.
- A replacement is refused, for the first of these reasons: OLD is unknown (`unknown code`) or revoked (`revoked`), NEW is OLD (`same code`), NEW is `in use for another unit`, NEW is `locked out` and OLD isn't, or OLD is locked out and NEW is a code of its unit that's neither revoked nor locked out (`in use`), even during an overlock.
- If OLD is revoked, and NEW is a code of the same unit that isn't, the replacement counts as a repeat, even if NEW is locked out or overlocked.
- Repeating a change succeeds and does nothing. So does restoring a code that isn't locked out, unless its unit is overlocked, and releasing a unit that isn't overlocked.
- Revoking, locking out or restoring an unknown code is refused, and so is locking out or restoring a revoked one.
- An overlock lasts until the unit is released or vacated, even with no codes left.
- While a unit is overlocked, a grant for it and a restore of one of its codes are refused, and its codes are denied. Any other reason for that is given first. `lockout`, `revoke` and `replace` still work.
- A unit is known if a line of `list` names it, or if it has ever been overlocked. `overlock`, `release`, `vacate` and `codes` refuse any other. So a unit that was never overlocked is forgotten once all its codes have been granted or picked as replacements for other units.
- `list` and `codes` print codes, and `units` the known units, in the order of their bytes. `verify` counts only codes as records.
- Neither a grant nor a replacement slows down as the yard grows. On a file of 100,000 codes, a batch that overlocks 5,000 units takes two seconds at most.
- A batch that repeats an overlock, a release or a vacate 10,000 times, on a unit of 10,000 codes, takes two seconds at most, also with checks or other units' lines between them. A repeat still reaches a code that the unit has gained since.
- A revoked code keeps its record, and `list` shows it, so the file never loses buckets.
- Replies name the unit, and never repeat the code.
- `batch` carries on after a line that's refused or invalid, and exits with the highest of its lines' exit codes. A blank line is invalid, and so is a last line with no newline, which may have been cut off.
- `--help` exits with 2 unless it's the only argument, so that nothing typed as a code can open a gate.
- `list`, `codes` and `units` report damage as `verify` does if a code is stored twice or in the wrong bucket.
- A journal that doesn't match the file is reported as damage, and neither is changed.
- With no journal, a file that's longer than its header says is damage to `verify` and to every change, and so to checks that share a batch's commit with one. Other checks, `list`, `codes` and `units` don't look at its length.
- A command finishes the yard's own journal first, even if it then meets a damaged page or another yard's.
- The hidden draft that a killed `init` can leave beside `codes` doesn't count as a hard link to it.
- A command waits for as long as another has the file. Commands get it in the order that they asked, and a batch asks again for each commit, so a check or a change waits about one commit for each batch.
- A suspended command is passed after a second, unless it has the file or is first in line.
