// The command against a simple model, which shares no code with it.
import server/scenarios { CommandResult, run_command }
import ../main { refuses, with_yard }

type Verb = grant | replace | revoke | lockout | restore | check | overlock | release | vacate
type Few = Int where 0 <= it < 3

// The yard as README.md and NOTES.md describe it, with no files or hashing.
type Model {
  units: Map<Int, Text> = Map(),
  locked: Set<Int> = Set(),
  revoked: Set<Int> = Set(),
  overlocked: Set<Text> = Set(),
  ever_overlocked: Set<Text> = Set(),
}

fn Model.knows(self, unit: Text) -> Bool { @ever_overlocked.has(unit) or @units.values().has(unit) }

fn Model.unit_reply(edit self, verb: Verb, unit: Text) -> Text {
  if not @knows(unit) { return "refused: unknown unit" }
  if verb == :overlock {
    @overlocked.add(unit)
    @ever_overlocked.add(unit)
    return "overlocked {unit}"
  }

  _ = @overlocked.swap_remove(unit)
  if verb == :release { return "released {unit}" }
  for code, owner in @units {
    if owner == unit { @revoked.add(code) }
  }

  "vacated {unit}"
}

fn Model.holds(self, code: Int) -> Bool { @units.has(code) and not @revoked.has(code) }

fn Model.replace_reply(edit self, old_code: Int, new_code: Int) -> Text {
  unit = copy @units.get(old_code) else return "refused: unknown code"
  if @revoked.has(old_code) {
    is_repeat = @holds(new_code) and @units[new_code] == unit
    return if is_repeat { "replaced {unit}" } else { "refused: revoked" }
  }

  if new_code == old_code { return "refused: same code" }
  if @holds(new_code) {
    if @units[new_code] != unit { return "refused: in use for another unit" }
    if @locked.has(new_code) and not @locked.has(old_code) { return "refused: locked out" }
    if @locked.has(old_code) and not @locked.has(new_code) { return "refused: in use" }
  }

  @revoked.add(old_code)
  @units[new_code] = unit
  _ = @revoked.swap_remove(new_code)
  if @locked.has(old_code) { @locked.add(new_code) } else { _ = @locked.swap_remove(new_code) }
  "replaced {unit}"
}

fn Model.reply(edit self, verb: Verb, code: Int, new_unit: Text) -> Text {
  no = if verb == :check { "denied" } else { "refused" }
  if verb == :grant and (not @units.has(code) or @revoked.has(code)) {
    if @overlocked.has(new_unit) { return "refused: overlocked" }
    @units[code] = new_unit
    _ = @revoked.swap_remove(code)
    _ = @locked.swap_remove(code)
  }

  unit = @units.get(code) else return "{no}: unknown code"
  if verb != :revoke and @revoked.has(code) { return "{no}: revoked" }
  if verb == :grant and unit != new_unit { return "{no}: in use for another unit" }
  if verb is :grant | :check and @locked.has(code) { return "{no}: locked out" }
  if verb is :grant | :check | :restore and @overlocked.has(unit) { return "{no}: overlocked" }
  match verb {
    :grant => "granted {unit}"
    :check => "admitted {unit}"
    :revoke => {
      @revoked.add(code)
      "revoked {unit}"
    }
    :lockout => {
      @locked.add(code)
      "locked out {unit}"
    }
    :restore => {
      _ = @locked.swap_remove(code)
      "restored {unit}"
    }
    :replace => panic("that's for replace_reply")
    :overlock | :release | :vacate => panic("that's for unit_reply")
  }
}

// The lines that `codes` prints for a known unit.
fn Model.codes(self, unit: Text) -> List<Text> {
  @units.keys().sorted().filter(code => @units[code] == unit).map(code => {
    if @revoked.has(code) { return "{code} revoked {unit}\n" }
    if @locked.has(code) { return "{code} locked-out {unit}\n" }
    if @overlocked.has(unit) { "{code} overlocked {unit}\n" } else { "{code} active {unit}\n" }
  })
}

fn expect_reports_of(model: Model) {
  var units = ""
  for unit in ["0", "1", "2"] {
    if not model.knows(unit) {
      expect run_command("yard codes {unit}") == refuses("refused: unknown unit")
      continue
    }

    expect run_command("yard codes {unit}") == CommandResult { stdout: model.codes(unit).join("") }
    count = model.codes(unit).count(line => not line.contains("revoked"))
    state = if count > 0 { "occupied" } else { "vacant" }
    units.add("{if model.overlocked.has(unit) { "overlocked" } else { state }} {count} {unit}\n")
  }

  expect run_command("yard units") == CommandResult { stdout: units }
}

test "batches agree with a simple model" (batches: List<List<(Verb, Few, Few)>>) with scenarios {
  with_yard(() => {
    var model = Model {}
    for steps in batches {
      var input = "", expected = ""
      for (verb, code, unit) in steps {
        // The units are spelled like the codes, which must make no difference.
        if verb is :overlock | :release | :vacate {
          input.add("{verb.name} {unit}\n")
          expected.add("{model.unit_reply(verb, "{unit}")}\n")
        } else if verb == :replace {
          new_code = unit
          input.add("replace {code} {new_code}\n")
          expected.add("{model.replace_reply(code, new_code)}\n")
        } else {
          input.add(if verb == :grant { "grant {code} {unit}\n" } else { "{verb.name} {code}\n" })
          expected.add("{model.reply(verb, code, "{unit}")}\n")
        }
      }

      expect run_command("yard batch", input: input)
        == CommandResult { exit_code: Int(expected.contains(":")), stdout: expected }
    }

    expect_reports_of(model)
  })
}
