# Notes

## Open questions
- **Does a lockout belong to a code or to a unit?** The spec locks out codes, so that's what is built. If a unit has two codes, each has to be locked out, and a new code for that unit starts active.
- **May a revoked code be used again?** Yes, but only by a new `grant`, which may name any unit.
- **What does a code look like?** The spec doesn't say, so any word will do, and it's compared exactly: `0042` isn't `42`.

## Rules that must always hold
1. Once a change is acknowledged, it's never lost, whenever the process is killed: in a split, or in the recovery from an earlier kill.
2. A change that wasn't acknowledged is either made whole or not made at all.
3. A paying tenant's code never goes missing, and never comes to stand for another unit.
4. A revoked code never comes back, unless someone grants it again.
5. The gate opens only for a code whose latest committed record is active and not locked out.
6. A check finds the record by reading just the code's bucket and its chain.
7. A damaged file is reported, and never taken for an answer.
