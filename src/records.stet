// What each request does to a code's record, and whom the gate admits. Nothing here knows how
// records are stored.
must not panic

// A page stores the size of a code or a unit in one byte.
pub const max_text_bytes = 255

pub type Code = Text where 1 <= it.size <= max_text_bytes and it.bytes.all(is_visible)

pub type Unit = Text
  where 1 <= it.size <= max_text_bytes
    and it.bytes.all(byte => is_visible(byte) or byte == ' ')
    and it.trim().size == it.size

fn is_visible(byte: u8) -> Bool { byte > ' ' and byte != 0x7f }

// A revoked code keeps its record, so that a repeated revocation can be told from a mistyped one.
// A page stores a status as its position here, so add new ones at the end.
// A check reads only its code's record, so an overlock is written on each code that it shuts out:
// `overlocked` stands in for `active` for as long as the unit is overlocked.
pub table Status | text: Str {
  active         | "active"
  locked_out     | "locked-out"
  revoked        | "revoked"
  overlocked     | "overlocked"
}

pub data Record { unit: Unit, status: Status }

// What a record is filed under. A code and a unit that are spelled alike are different keys.
pub type Key = code(Code) | unit(Unit)

pub fn Key.name(self) -> [u8] {
  claim 1 <= result.size <= max_text_bytes

  match self {
    :code(code) => code.bytes
    :unit(unit) => unit.bytes
  }
}

pub type Change = grant(Unit) | revoke | lock_out | restore

// A batch's lines spell these by their names.
pub type UnitChange = overlock | release | vacate

// Why a change is refused, or a code is turned away at the gate.
pub table Refusal | text: Str {
  unknown         | "unknown code"
  locked_out      | "locked out"
  revoked         | "revoked"
  taken           | "in use for another unit"
  overlocked      | "overlocked"
  unknown_unit    | "unknown unit"
  same_code       | "same code"
  in_use          | "in use"
}

// Returns the unit that the holder of this record may enter.
pub fn admit(record: Record?) -> Unit fails Refusal {
  claim succeeds == (record is some(found) and found.status == :active)
  claim if succeeds { record is some(found) and result == found.unit }

  found = record else fail Refusal.unknown
  match found.status {
    :active => found.unit
    :locked_out => fail Refusal.locked_out
    :revoked => fail Refusal.revoked
    :overlocked => fail Refusal.overlocked
  }
}

// Whether a tenant has this code, paid up or not.
spec fn is_held(record: Record?) -> Bool { record is some(found) and found.status != :revoked }

// Returns the unit that the change would let this code into, whose overlock would stop it.
pub fn unit_to_enter(change: Change, record: Record?) -> Unit? {
  match change {
    :grant(unit) => unit
    :restore => record?.unit
    :revoke | :lock_out => none
  }
}

// Returns the record that a code has after the change. `is_overlocked` is about `unit_to_enter`.
pub fn apply(change: Change, record: Record?, is_overlocked: Bool) -> Record fails Refusal {
  // Each change has its effect, and is refused only in these cases.
  claim match change {
    :grant(unit) => succeeds
      == (not is_overlocked
        and (not is_held(record) or (record?.unit == unit and record?.status != :locked_out)))
    :revoke => succeeds == (record is not none)
    :lock_out => succeeds == is_held(record)
    :restore => succeeds == (not is_overlocked and is_held(record))
  }

  claim if succeeds {
    match change {
      :grant(unit) => result == Record { unit, status: :active }
      :revoke => result.status == :revoked
      :lock_out => result.status == :locked_out
      :restore => result.status == :active
    }
  }

  // A tenant's code never comes to stand for another unit.
  claim if succeeds and is_held(record) { record?.unit == result.unit }

  // Nothing but a grant brings back a revoked code, or makes one up.
  claim if succeeds and not is_held(record) and is_held(result) { change is :grant(_) }

  // Nothing but a restore opens the gate to a code that's locked out.
  claim if succeeds and record?.status == :locked_out and result.status == :active {
    change is :restore
  }

  after: Record = match change {
    :grant(unit) => {
      if record is some(held) and held.status != :revoked {
        if held.unit != unit { fail Refusal.taken }
        if held.status == :locked_out { fail Refusal.locked_out }
      }

      Record { unit, status: :active }
    }
    :revoke => Record { unit: record?.unit else fail Refusal.unknown, status: :revoked }
    :lock_out => Record { unit: held_unit(record), status: :locked_out }
    :restore => Record { unit: held_unit(record), status: :active }
  }

  // This comes last, so that any other reason is given first.
  if is_overlocked and after.status == :active { fail Refusal.overlocked }
  after
}

fn held_unit(record: Record?) -> Unit fails Refusal {
  found = record else fail Refusal.unknown
  if found.status == :revoked { fail Refusal.revoked }
  found.unit
}

// Someone who never saw the acknowledgment can safely make the same change again.
pub proof fn repeating_is_harmless(change: Change, record: Record?, is_overlocked: Bool) {
  claim (apply(change, record, is_overlocked) catch _ { none }) is not some(after)
    or (apply(change, after, is_overlocked) catch _ { none }) == after
}

// Returns the record that a new code has after it replaces an old one, which is then revoked.
// `replaced` is the old code's record, and `reused` is any that the new code has already.
pub fn replacement(replaced: Record?, reused: Record?, is_same_code: Bool) -> Record fails Refusal {
  // A tenant's code hands on its unit and its status, unless the new code can't take them.
  claim if is_held(replaced) {
    succeeds == (not is_same_code and (not is_held(reused) or reused == replaced))
  }

  claim if succeeds and is_held(replaced) { result == replaced }

  // Any other is refused, unless it's a repeat, which changes nothing.
  claim if not is_held(replaced) {
    succeeds == (is_held(reused) and reused?.unit == replaced?.unit)
  }

  claim if succeeds and not is_held(replaced) { result == reused }

  // A tenant's code never comes to stand for another unit.
  claim if succeeds and is_held(reused) { reused?.unit == result.unit }

  // A code that's in use stays just as it is when it's named as the new one.
  claim if succeeds and is_held(reused) { result == reused }

  // Neither code's lockout is lifted.
  claim if succeeds and (replaced?.status == :locked_out or reused?.status == :locked_out) {
    result.status == :locked_out
  }

  found = replaced else fail Refusal.unknown
  held = if reused?.status == :revoked { none } else { reused }
  if found.status == :revoked {
    if held is some(successor) and successor.unit == found.unit { return successor }
    fail Refusal.revoked
  }

  if is_same_code { fail Refusal.same_code }
  if held is some(other) {
    if other.unit != found.unit { fail Refusal.taken }
    if other.status == :locked_out and found.status != :locked_out { fail Refusal.locked_out }

    // A unit's codes agree about its overlock, so this means that only the old one is locked out.
    if other.status != found.status { fail Refusal.in_use }
  }

  found
}

// Someone who never saw the acknowledgment can safely make the same replacement again.
pub proof fn replacing_again_is_harmless(replaced: Record?, reused: Record?) {
  claim (replacement(replaced, reused, false) catch _ { none }) is not some(after)
    or (replacement(Record { ..after, status: :revoked }, after, false) catch _ { none }) == after
}

// Returns the status that each of a unit's codes has after the change.
pub table status_after(change: UnitChange, status: Status) -> Status {
  :overlock | :active     => :overlocked
  :release  | :overlocked => :active
  :vacate   | _           => :revoked
  _         | _           => status
}

// Nothing that's done to a unit lets in a code that's revoked or has its own lockout.
claim every change: UnitChange {
  status_after(change, :revoked) == :revoked
    and status_after(change, :locked_out) is :locked_out | :revoked
}

// An overlock lets nobody in, and its release leaves each code as it was before.
claim every status: Status {
  shut = status_after(:overlock, status)
  shut != :active and (status == :overlocked or status_after(:release, shut) == status)
}

// A vacate leaves the unit no codes.
claim every status: Status { status_after(:vacate, status) == :revoked }

// Repeating a unit's change does nothing.
claim every change: UnitChange, status: Status {
  status_after(change, status_after(change, status)) == status_after(change, status)
}
