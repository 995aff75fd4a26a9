// Overlocks, releases and vacates whole units.
//
// Once a unit has been overlocked, it has a record of its own, whose status is `overlocked` for as
// long as that lasts and `active` afterwards. Grants and restores ask that record. Checks don't,
// since each change to a unit also rewrites its codes' records, in the same transaction.
import ./hash_file { has_record, holds, is_sound }
import ./pager { Pager, reads_agree }
import ./records { Code, Key, Record, Status, Unit, UnitChange }

pub spec fn is_shut(file: Pager, unit: Unit) -> Bool {
  holds(file, :unit(unit), Record { unit, status: :overlocked })
}

// No overlocked unit has an active code, and no other unit has an overlocked one. That's so in any
// file where nothing has ever been overlocked.
pub spec fn overlocks_agree(file: Pager) -> Bool {
  every code: Code, record: Record {
    if holds(file, :code(code), record) {
      record.status != if is_shut(file, record.unit) { Status.active } else { Status.overlocked }
    }
  }
}

spec fn belongs_to(file: Pager, code: Code, unit: Unit) -> Bool {
  any record: Record { holds(file, :code(code), record) and record.unit == unit }
}

// A code's record names the unit, or it has been overlocked.
pub spec fn is_known(file: Pager, unit: Unit) -> Bool {
  (any code: Code { belongs_to(file, code, unit) }) or not has_record(file, :unit(unit), none)
}

pub fn is_overlocked(file: Pager, unit: Unit) -> Bool {
  claim if succeeds and is_sound(file) and reads_agree(file.stored) {
    result == is_shut(file, unit)
  }

  hash_file.get(file, :unit(unit)) == Record { unit, status: :overlocked }
}

// The record that a key has after a change to a known unit.
pub spec fn record_after(unit: Unit, change: UnitChange, key: Key, record: Record?) -> Record? {
  match key {
    :code(_) => if record is some(found) and found.unit == unit {
      Record { unit, status: records.status_after(change, found.status) }
    } else {
      record
    }
    :unit(other) if other != unit => record
    :unit(_) if change == :overlock => Record { unit, status: :overlocked }
    :unit(_) if record == Record { unit, status: :overlocked } => Record { unit, status: :active }
    :unit(_) => record
  }
}

pub spec fn are_among(file: Pager, unit: Unit, candidates: Set<Code>) -> Bool {
  every code: Code, record: Record {
    if holds(file, :code(code), record) and record.unit == unit { candidates.has(code) }
  }
}

// Returns false, with nothing changed, if the unit is unknown. `candidates` has to include all of
// the unit's codes, and any others in it are left alone.
pub fn apply(edit file: Pager, unit: Unit, change: UnitChange, candidates: Set<Code>) -> Bool {
  spec before = old file
  spec is_ready = is_sound(before) and are_among(before, unit, candidates)

  claim if succeeds and is_ready and reads_agree(before.stored) {
    is_sound(file) and result == is_known(before, unit) and every key: Key, record: Record? {
      if has_record(before, key, record) {
        has_record(file, key, if result { record_after(unit, change, key, record) } else { record })
      }
    }
  }

  has_codes = apply_to_codes(edit file, unit, change, candidates)
  own = hash_file.get(file, :unit(unit))
  proof hash_file.a_key_has_one_record_or_none(before, :unit(unit))
  prove if is_ready and reads_agree(before.stored) { has_record(before, :unit(unit), own) }
  prove if is_ready and reads_agree(before.stored) {
    has_codes == any code: Code { belongs_to(before, code, unit) }
  }

  if own is none and not has_codes { return false }
  was_overlocked = own == Record { unit, status: :overlocked }
  if change == :overlock and not was_overlocked {
    hash_file.put(edit file, :unit(unit), Record { unit, status: :overlocked })
  } else if change != :overlock and was_overlocked {
    hash_file.put(edit file, :unit(unit), Record { unit, status: :active })
  }

  true
}

// Returns whether any of the candidates was this unit's.
fn apply_to_codes(edit file: Pager, unit: Unit, change: UnitChange, candidates: Set<Code>) -> Bool {
  spec before = old file
  claim if succeeds and is_sound(before) and reads_agree(before.stored) {
    is_sound(file)
      and result == (any code: Code { candidates.has(code) and belongs_to(before, code, unit) })
      and every key: Key, record: Record? {
        if has_record(before, key, record) {
          is_done = key is :code(code) and candidates.has(code)
          has_record(
            file,
            key,
            if is_done { record_after(unit, change, key, record) } else { record },
          )
        }
      }
  }

  var has_codes = false
  for code in candidates {
    invariant if is_sound(before) and reads_agree(before.stored) {
      is_sound(file)
        and has_codes == (any other: Code {
          candidates.has(other) and not _rest.has(other) and belongs_to(before, other, unit)
        })
        and every key: Key, record: Record? {
          if has_record(before, key, record) {
            is_done = key is :code(other) and candidates.has(other) and not _rest.has(other)
            has_record(
              file,
              key,
              if is_done { record_after(unit, change, key, record) } else { record },
            )
          }
        }
    }

    proof hash_file.a_key_has_one_record_or_none(before, :code(code))
    if apply_to_code(edit file, unit, change, code) { has_codes = true }
  }

  has_codes
}

// Returns false, with nothing changed, if the code isn't this unit's.
fn apply_to_code(edit file: Pager, unit: Unit, change: UnitChange, code: Code) -> Bool {
  spec before = old file
  claim if succeeds and is_sound(before) and reads_agree(before.stored) {
    is_sound(file)
      and result == belongs_to(before, code, unit)
      and every key: Key, record: Record? {
        if has_record(before, key, record) {
          has_record(
            file,
            key,
            if key == :code(code) { record_after(unit, change, key, record) } else { record },
          )
        }
      }
  }

  key = Key.code(code)
  found = hash_file.get(file, key) else return false
  if found.unit != unit { return false }
  status = records.status_after(change, found.status)
  if status != found.status { hash_file.put(edit file, key, Record { unit, status }) }
  true
}
