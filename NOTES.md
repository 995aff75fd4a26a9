# Notes

## Open questions
- **Does a lockout belong to a code or to a unit?** The spec locks out codes, so that's what is built. If a unit has two codes, each has to be locked out, and a new code for that unit starts active.
- **May a revoked code be used again?** Yes, but only by a new `grant`, which may name any unit.
- **What does a code look like?** The spec doesn't say, so any word will do, and it's compared exactly: `0042` isn't `42`.
- **Should a page that has gone back to an older version be noticed?** It isn't, since its checksum is still right, so a revoked code on it opens the gate and `verify` passes. No kill can cause that, but a disk that loses a synced write can, or a backup that's taken during a change. Noticing it needs a table of every page's checksum, which is a new format, and a check would have to read that beside its bucket and chain.
- **Should the program keep its files private?** It leaves that to the folder's permissions. A journal is made afresh with the writer's umask, so restricting `codes` alone doesn't hide the codes. The alternative is files that only their owner can read, which would stop a gate that runs as another user.

## Rules that must always hold
1. Once a change is acknowledged, it's never lost, whenever the process is killed: in a split, or in the recovery from an earlier kill.
2. A change that wasn't acknowledged is either made whole or not made at all.
3. A paying tenant's code never goes missing, and never comes to stand for another unit.
4. A revoked code never comes back, unless someone grants it again.
5. The gate opens only for a code whose latest committed record is active and not locked out.
6. A check finds the record by reading just the code's bucket and its chain.
7. A damaged file is reported, and never taken for an answer, apart from the older page in the question above.
8. A leftover journal never changes a record. Nor does a copy's, once the yard has changed since it was copied.

## Other rules
- A code or a unit is 1 to 255 bytes of UTF-8, with no ASCII control characters. A code has no spaces, and a unit has none at either end. On the command line, put `--` before one that looks like an option, as in `check -- -x`.
- Only `init` makes a file, so that a mistyped folder is an error and not an empty yard. It never replaces one.
- A grant is refused if the code is in use for another unit, or is locked out. To move a code, revoke it first.
- Repeating a change succeeds and does nothing. So does restoring a code that isn't locked out.
- Revoking, locking out or restoring an unknown code is refused, and so is locking out or restoring a revoked one.
- A revoked code keeps its record, and `list` shows it, so the file never loses buckets.
- Replies name the unit, and never repeat the code.
- `batch` carries on after a line that's refused or invalid, and exits with the highest of its lines' exit codes. A blank line is invalid, and so is a last line with no newline, which may have been cut off.
- `--help` exits with 2 unless it's the only argument, so that nothing typed as a code can open a gate.
- A journal that doesn't match the file is reported as damage, and neither is changed.
- A command waits for as long as another has the file.
