fn unit_a1(status: Status) -> Record { Record { unit: "A1", status } }

test "only an active code is admitted" {
  expect admit(unit_a1(:active)) == "A1"
  expect admit(unit_a1(:locked_out)) fails :locked_out
  expect admit(unit_a1(:revoked)) fails :revoked
  expect admit(unit_a1(:overlocked)) fails :overlocked
  expect admit(none) fails :unknown
}

test "a grant neither takes a tenant's code nor lifts a lockout" {
  expect apply(
    :grant("B2"),
    unit_a1(each(:active, :locked_out, :overlocked)),
    is_overlocked: each(false, true),
  ) fails :taken
  expect apply(
    :grant("A1"),
    unit_a1(:locked_out),
    is_overlocked: each(false, true),
  ) fails :locked_out
}

test "a revoked code comes back only by a grant" {
  expect apply(
    each(:restore, :lock_out),
    unit_a1(:revoked),
    is_overlocked: each(false, true),
  ) fails :revoked
  expect apply(:grant("B2"), unit_a1(:revoked), is_overlocked: false)
    == Record { unit: "B2", status: :active }
}

test "a change to an unknown code is refused" {
  expect apply(
    each(:revoke, :lock_out, :restore),
    none,
    is_overlocked: each(false, true),
  ) fails :unknown
}

test "an overlock stops a grant and a restore" {
  for record in [none, unit_a1(:revoked), unit_a1(:overlocked)] {
    expect apply(:grant("A1"), record, is_overlocked: true) fails :overlocked
  }

  expect apply(
    :restore,
    unit_a1(each(:locked_out, :overlocked)),
    is_overlocked: true,
  ) fails :overlocked
}

test "an overlock doesn't stop a lockout or a revocation" {
  expect apply(:lock_out, unit_a1(:overlocked), is_overlocked: true) == unit_a1(:locked_out)
  expect apply(:revoke, unit_a1(:overlocked), is_overlocked: true) == unit_a1(:revoked)
}

fn unit_b2(status: Status) -> Record { Record { unit: "B2", status } }

test "a new code takes over the old one's unit and status, even if it was revoked before" {
  replaced = unit_a1(each(:active, :locked_out, :overlocked))
  for reused in [none, unit_a1(:revoked), unit_b2(:revoked), replaced] {
    expect replacement(replaced, reused, is_same_code: false) == replaced
  }
}

test "a replacement takes no other unit's code, and neither lifts nor spreads a lockout" {
  expect replacement(
    unit_a1(each(:active, :locked_out, :overlocked)),
    unit_b2(each(:active, :locked_out, :overlocked)),
    is_same_code: false,
  ) fails :taken

  unbarred = unit_a1(each(:active, :overlocked))
  expect replacement(unbarred, unit_a1(:locked_out), is_same_code: false) fails :locked_out
  expect replacement(unit_a1(:locked_out), unbarred, is_same_code: false) fails :in_use
}

test "a revoked code can't be replaced, unless that's a repeat" {
  held = each(Status.active, Status.locked_out, Status.overlocked)
  expect replacement(unit_a1(:revoked), unit_a1(held), is_same_code: false) == unit_a1(held)
  for reused in [none, unit_a1(:revoked), unit_b2(held)] {
    expect replacement(unit_a1(:revoked), reused, is_same_code: false) fails :revoked
    expect replacement(none, reused, is_same_code: false) fails :unknown
  }
}

test "a code can't replace itself" {
  held = unit_a1(each(:active, :locked_out, :overlocked))
  expect replacement(held, held, is_same_code: true) fails :same_code
  expect replacement(unit_a1(:revoked), unit_a1(:revoked), is_same_code: true) fails :revoked
  expect replacement(none, none, is_same_code: true) fails :unknown
}

test "a code's own lockout outlasts an overlock, but not a vacate" {
  expect status_after(each(:overlock, :release), :locked_out) == :locked_out
  expect status_after(:vacate, each(Status.all)) == :revoked
}

test "codes are words, and units may have spaces inside" {
  expect Code.of(each("0042", "#12*", "7".repeat(255))) is not none
  expect Code.of(each("", "12 34", "12\n", "7".repeat(256))) is none
  expect Unit.of(each("A1", "Süd 12", "u".repeat(255))) is not none
  expect Unit.of(each("", " A1", "A1 ", "A\t1", "u".repeat(256))) is none
}
