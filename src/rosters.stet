// The file has no index from units to codes. So a transaction makes a roster for each unit that it
// changes, fills them all in one pass over the file, and keeps them up to date as it goes.
part of units

// What a transaction knows about the codes of a unit that it changes, so that repeating a change
// needn't visit them all again. The sets may also have codes that have since moved to other units.
pub type Roster {
  codes: Set<Code> = Set(),
  latest_change: UnitChange? = none,
  changed_since: Set<Code> = Set(),
}

pub type Rosters = Map<Unit, Roster>

pub fn Roster.new() -> Roster { Roster {} }

// The roster has this code, and a repeat would skip it only if it has nothing to do there.
spec fn Roster.covers(self, code: Code, status: Status) -> Bool {
  @codes.has(code)
    and (@latest_change is not some(change)
      or @changed_since.has(code)
      or records.status_after(change, status) == status)
}

pub spec fn Roster.covers_unit(self, file: Pager, unit: Unit) -> Bool {
  every code: Code, record: Record {
    if holds(file, :code(code), record) and record.unit == unit { @covers(code, record.status) }
  }
}

// The roster of the record's unit covers the code, if that unit has one.
pub spec fn is_covered(rosters: Rosters, code: Code, record: Record) -> Bool {
  rosters.get(record.unit) is not some(roster) or roster.covers(code, record.status)
}

pub spec fn has_every_code(rosters: Rosters, file: Pager) -> Bool {
  opaque

  every code: Code, record: Record {
    if holds(file, :code(code), record) { is_covered(rosters, code, record) }
  }
}

// The same units have rosters, and each covers at least what it did.
pub spec fn only_grows(before: Rosters, after: Rosters) -> Bool {
  (every unit: Unit { after.has(unit) == before.has(unit) }) and every code: Code, record: Record {
    if is_covered(before, code, record) { is_covered(after, code, record) }
  }
}

// Notes a code that the unit has, so that its next change reaches that code. It's inline because
// `find_codes` calls it for every code in the file.
pub inline fn note_code(edit rosters: Rosters, unit: Unit, code: Code) {
  claim only_grows(old rosters, rosters)
  claim every record: Record {
    if record.unit == unit { is_covered(rosters, code, record) }
  }

  edit roster = rosters.get(unit) else return
  roster.codes.add(code)
  if roster.latest_change is not none { roster.changed_since.add(code) }
}

// Notes every code in the file. This reads every page.
pub fn find_codes(file: Pager, edit rosters: Rosters) {
  claim only_grows(old rosters, rosters)
  claim if succeeds and is_sound(file) and reads_agree(file.stored) {
    has_every_code(rosters, file)
  }

  for bucket in 0..file.header.buckets {
    invariant if is_sound(file) and reads_agree(file.stored) {
      every code: Code, record: Record {
        if holds(file, :code(code), record) and bucket_for(file.header, :code(code)) < bucket {
          is_covered(rosters, code, record)
        }
      }
    }

    note_codes(edit rosters, hash_file.records_in(file, bucket))
  }
}

fn note_codes(edit rosters: Rosters, found: [(Key, Record)]) {
  claim only_grows(old rosters, rosters)
  claim every code: Code, record: Record {
    if as_items(found).count_of(item(:code(code), record)) > 0 { is_covered(rosters, code, record) }
  }

  for done, (key, record) in found {
    invariant every earlier in found[..done] {
      earlier.0 is not :code(noted) or is_covered(rosters, noted, earlier.1)
    }

    if key is :code(code) { note_code(edit rosters, record.unit, code) }
  }
}
