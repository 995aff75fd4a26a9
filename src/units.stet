// Overlocks, releases and vacates whole units.
//
// Once a unit has been overlocked, it has a record of its own, whose status is `overlocked` for as
// long as that lasts and `active` afterwards. Grants and restores ask that record. Checks don't,
// since each change to a unit also rewrites its codes' records, in the same transaction.
part rosters

import ./hash_file { bucket_for, has_record, holds, is_sound }
import ./pager { Pager, reads_agree }
import ./pages { as_items, item }
import ./records { Code, Key, Record, Status, Unit, UnitChange }

pub spec fn is_shut(file: Pager, unit: Unit) -> Bool {
  holds(file, :unit(unit), Record { unit, status: :overlocked })
}

// No overlocked unit has an active code, and no other unit has an overlocked one. That's so in any
// file where nothing has ever been overlocked.
pub spec fn overlocks_agree(file: Pager) -> Bool {
  every code: Code, record: Record {
    if holds(file, :code(code), record) {
      record.status != if is_shut(file, record.unit) { Status.active } else { Status.overlocked }
    }
  }
}

spec fn belongs_to(file: Pager, code: Code, unit: Unit) -> Bool {
  any record: Record { holds(file, :code(code), record) and record.unit == unit }
}

// A code's record names the unit, or it has been overlocked.
pub spec fn is_known(file: Pager, unit: Unit) -> Bool {
  (any code: Code { belongs_to(file, code, unit) }) or not has_record(file, :unit(unit), none)
}

pub fn is_overlocked(file: Pager, unit: Unit) -> Bool {
  claim if succeeds and is_sound(file) and reads_agree(file.stored) {
    result == is_shut(file, unit)
  }

  hash_file.get(file, :unit(unit)) == Record { unit, status: :overlocked }
}

// The record that a key has after a change to a known unit.
pub spec fn record_after(unit: Unit, change: UnitChange, key: Key, record: Record?) -> Record? {
  match key {
    :code(_) => if record is some(found) and found.unit == unit {
      Record { unit, status: records.status_after(change, found.status) }
    } else {
      record
    }
    :unit(other) if other != unit => record
    :unit(_) if change == :overlock => Record { unit, status: :overlocked }
    :unit(_) if record == Record { unit, status: :overlocked } => Record { unit, status: :active }
    :unit(_) => record
  }
}

// Returns false, with no record changed, if the unit is unknown.
pub fn apply(edit file: Pager, unit: Unit, change: UnitChange, edit roster: Roster) -> Bool {
  spec before = old file
  spec is_ready = is_sound(before) and (old roster).covers_unit(before, unit)

  claim if succeeds and is_ready and reads_agree(before.stored) {
    is_sound(file) and result == is_known(before, unit) and every key: Key, record: Record? {
      if has_record(before, key, record) {
        has_record(file, key, if result { record_after(unit, change, key, record) } else { record })
      }
    }
  }

  claim if succeeds and is_ready and reads_agree(before.stored) { roster.covers_unit(file, unit) }

  own = hash_file.get(file, :unit(unit))
  if own is none and not has_any_code(file, unit, edit roster.codes) { return false }
  prove if is_ready and reads_agree(before.stored) {
    is_known(before, unit) and roster.covers_unit(before, unit)
  }

  apply_to_roster(edit file, unit, change, edit roster)
  was_overlocked = own == Record { unit, status: :overlocked }
  if change == :overlock and not was_overlocked {
    hash_file.put(edit file, :unit(unit), Record { unit, status: :overlocked })
  } else if change != :overlock and was_overlocked {
    hash_file.put(edit file, :unit(unit), Record { unit, status: :active })
  }

  true
}

// Changes the records of all the unit's codes. A repeat visits only those that have changed since.
fn apply_to_roster(edit file: Pager, unit: Unit, change: UnitChange, edit roster: Roster) {
  spec before = old file
  spec is_ready = is_sound(before) and (old roster).covers_unit(before, unit)
  claim if succeeds and is_ready and reads_agree(before.stored) {
    is_sound(file) and has_changed_codes(before, file, unit, change)
  }

  claim if succeeds and is_ready and reads_agree(before.stored) { roster.covers_unit(file, unit) }

  candidates = if roster.latest_change == change { roster.changed_since } else { roster.codes }
  apply_to_codes(edit file, unit, change, candidates)
  prove if is_ready and reads_agree(before.stored) { has_changed_codes(before, file, unit, change) }

  roster.latest_change = change
  roster.changed_since = Set()
  proof a_change_settles_its_codes(before, file, unit, change)
}

spec fn has_changed_codes(before: Pager, after: Pager, unit: Unit, change: UnitChange) -> Bool {
  every key: Key, record: Record? {
    if has_record(before, key, record) {
      has_record(
        after,
        key,
        if key is :code(_) { record_after(unit, change, key, record) } else { record },
      )
    }
  }
}

// The unit gains no code by a change, and the same change would leave each of them as it is.
proof fn a_change_settles_its_codes(before: Pager, after: Pager, unit: Unit, change: UnitChange) {
  claim every code: Code, record: Record {
    if is_sound(before)
        and has_changed_codes(before, after, unit, change)
        and holds(after, :code(code), record)
        and record.unit == unit {
      belongs_to(before, code, unit)
        and records.status_after(change, record.status) == record.status
    }
  } by {
    hash_file.a_key_has_one_record_or_none(before, :code(code))
  }
}

// Whether any of the codes is still the unit's. It drops those that it finds have moved, so that a
// repeat doesn't look them up again.
fn has_any_code(file: Pager, unit: Unit, edit codes: Set<Code>) -> Bool {
  claim if succeeds and is_sound(file) and reads_agree(file.stored) {
    result == (any code: Code { (old codes).has(code) and belongs_to(file, code, unit) })
      and every code: Code {
        if belongs_to(file, code, unit) { codes.has(code) == (old codes).has(code) }
      }
  }

  while not codes.is_empty() {
    invariant if is_sound(file) and reads_agree(file.stored) {
      every code: Code {
        if belongs_to(file, code, unit) { codes.has(code) == (old codes).has(code) }
      }
    }

    first = codes.key_at(0)
    if hash_file.get(file, :code(first))?.unit == unit { return true }
    codes.swap_remove(first)
  }

  false
}

// Candidates that aren't this unit's are left alone.
fn apply_to_codes(edit file: Pager, unit: Unit, change: UnitChange, candidates: Set<Code>) {
  spec before = old file
  claim if succeeds and is_sound(before) and reads_agree(before.stored) {
    is_sound(file) and every key: Key, record: Record? {
      if has_record(before, key, record) {
        is_done = key is :code(code) and candidates.has(code)
        has_record(
          file,
          key,
          if is_done { record_after(unit, change, key, record) } else { record },
        )
      }
    }
  }

  for code in candidates {
    invariant if is_sound(before) and reads_agree(before.stored) {
      is_sound(file) and every key: Key, record: Record? {
        if has_record(before, key, record) {
          is_done = key is :code(other) and candidates.has(other) and not _rest.has(other)
          has_record(
            file,
            key,
            if is_done { record_after(unit, change, key, record) } else { record },
          )
        }
      }
    }

    proof hash_file.a_key_has_one_record_or_none(before, :code(code))
    apply_to_code(edit file, unit, change, code)
  }
}

fn apply_to_code(edit file: Pager, unit: Unit, change: UnitChange, code: Code) {
  spec before = old file
  claim if succeeds and is_sound(before) and reads_agree(before.stored) {
    is_sound(file) and every key: Key, record: Record? {
      if has_record(before, key, record) {
        has_record(
          file,
          key,
          if key == :code(code) { record_after(unit, change, key, record) } else { record },
        )
      }
    }
  }

  key = Key.code(code)
  found = hash_file.get(file, key) else return
  if found.unit != unit { return }
  status = records.status_after(change, found.status)
  if status != found.status { hash_file.put(edit file, key, Record { unit, status }) }
}
