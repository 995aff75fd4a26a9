// Overlocks, releases and vacates whole units.
//
// Once a unit has been overlocked, it has a record of its own, whose status is `overlocked` for as
// long as that lasts and `active` afterwards. Grants and restores ask that record. Checks don't,
// since each change to a unit also rewrites its codes' records, in the same transaction.
import ./hash_file { has_record, holds, is_sound }
import ./pager { Pager, reads_agree }
import ./records { Code, Key, Record, Unit, UnitChange }

pub spec fn is_shut(file: Pager, unit: Unit) -> Bool {
  holds(file, :unit(unit), Record { unit, status: :overlocked })
}

// A code's record names the unit, or it has been overlocked.
pub spec fn is_known(file: Pager, unit: Unit) -> Bool {
  (any code: Code, record: Record { holds(file, :code(code), record) and record.unit == unit })
    or not has_record(file, :unit(unit), none)
}

pub fn is_overlocked(file: Pager, unit: Unit) -> Bool {
  claim if succeeds and is_sound(file) and reads_agree(file.stored) {
    result == is_shut(file, unit)
  }

  hash_file.get(file, :unit(unit)) == Record { unit, status: :overlocked }
}

// The record that a key has after a change to a known unit.
pub spec fn record_after(unit: Unit, change: UnitChange, key: Key, record: Record?) -> Record? {
  match key {
    :code(_) => if record is some(found) and found.unit == unit {
      Record { unit, status: records.status_after(change, found.status) }
    } else {
      record
    }
    :unit(other) if other != unit => record
    :unit(_) if change == :overlock => Record { unit, status: :overlocked }
    :unit(_) if record == Record { unit, status: :overlocked } => Record { unit, status: :active }
    :unit(_) => record
  }
}

// Returns false, with nothing changed, if the unit is unknown. `candidates` has to include all of
// the unit's codes, and any others in it are left alone.
pub fn apply(edit file: Pager, unit: Unit, change: UnitChange, candidates: Set<Code>) -> Bool {
  spec before = old file
  spec is_ready = is_sound(before) and every code: Code, record: Record {
    if holds(before, :code(code), record) and record.unit == unit { candidates.has(code) }
  }

  claim if succeeds and is_ready and reads_agree(before.stored) {
    is_sound(file) and result == is_known(before, unit) and every key: Key, record: Record? {
      if has_record(before, key, record) {
        has_record(file, key, if result { record_after(unit, change, key, record) } else { record })
      }
    }
  }

  var has_codes = false
  for code in candidates {
    if apply_to_code(edit file, unit, change, code) { has_codes = true }
  }

  own = hash_file.get(file, :unit(unit))
  if own is none and not has_codes { return false }
  was_overlocked = own == Record { unit, status: :overlocked }
  if change == :overlock and not was_overlocked {
    hash_file.put(edit file, :unit(unit), Record { unit, status: :overlocked })
  } else if change != :overlock and was_overlocked {
    hash_file.put(edit file, :unit(unit), Record { unit, status: :active })
  }

  true
}

// Returns false, with nothing changed, if the code isn't this unit's.
fn apply_to_code(edit file: Pager, unit: Unit, change: UnitChange, code: Code) -> Bool {
  key = Key.code(code)
  found = hash_file.get(file, key) else return false
  if found.unit != unit { return false }
  status = records.status_after(change, found.status)
  if status != found.status { hash_file.put(edit file, key, Record { unit, status }) }
  true
}
