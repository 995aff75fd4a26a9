// Every format that a yard can have, and the programs that read it. This one reads them all.
//
//   v1  A yard with no id, before its first overlock. Every version of the program reads it.
//   v2  The same after its first overlock. Programs read it from when overlocks were added.
//   v3  A yard with an id, as `init` makes it now, before its first overlock. Programs read it from
//       when ids were added.
//   v4  The same after its first overlock. The same programs read it.
//
// A first overlock turns v1 into v2, or v3 into v4, and nothing else changes a yard's format. A
// program refuses a signature that it doesn't know. So one from before overlocks can't grant a code
// for a unit that's shut.
//
// A journal has one of two forms (journal.stet), so that whichever programs read a yard can also
// finish its commits. It's an `OldJournal` in v1 and v2, and a `Journal` in v3 and v4.
must not panic

pub table Version | signature: Str | has_unit_keys: Bool | has_id: Bool {
  v1              | "gatecodes v1" | false               | false
  v2              | "gatecodes v2" | true                | false
  v3              | "gatecodes v3" | false               | true
  v4              | "gatecodes v4" | true                | true
}

pub fn Version.of(has_unit_keys: Bool, has_id: Bool) -> Version {
  Version.all.first_where(known => known.has_unit_keys == has_unit_keys and known.has_id == has_id)
    else panic("the table has a row for each pair")
}
