// These tests run the real main on a simulated machine.
import crc
import shlex
import siphash
import system
import server/scenarios {
  CommandResult, check_all_or_nothing, check_concurrent, main_host, power_loss, read_file_bytes,
  run_command,
}
import ./addressing { bucket_of }
import ./helpers { create_old_yard, long_code, long_unit }
import ./pages { Header, Page, page_size }

// Runs the scene on a new machine with an empty disk, where `run_command` runs the real main.
pub fn with_machine(scene: fn()) { scenarios.run(main, autostart: false, scene) }

pub fn with_yard(scene: fn()) {
  with_machine(() => {
    expect run_command("yard init") == CommandResult {}
    scene()
  })
}

pub fn says(line: Str) -> CommandResult { CommandResult { stdout: "{line}\n" } }
pub fn refuses(line: Str) -> CommandResult { CommandResult { exit_code: 1, stdout: "{line}\n" } }

pub fn fails_with(message: Str) -> CommandResult {
  CommandResult { exit_code: 3, stderr: "gatecodes: {message}\n" }
}

pub const invalid_reply = "invalid: expected grant CODE UNIT, or replace OLD NEW, "
  + "or revoke, lockout, restore or check CODE, or overlock, release or vacate UNIT"

// Sends the lines as one batch, and expects each to get the reply beside it.
pub fn expect_batch(exit_code: u8, exchanges: [(Str, Str)]) {
  input = exchanges.map(((line, _)) => "{line}\n").join("")
  stdout = exchanges.map(((_, reply)) => "{reply}\n").join("")
  expect run_command("yard batch", input: input) == CommandResult { exit_code, stdout }
}

test "a replacement needs exactly two valid codes" with scenarios {
  with_yard(() => {
    expect run_command("yard grant 1 A1") == says("granted A1")
    for typed in ["", "1", "1 2 3", "1 ''", "1 '2 3'", "'' 2", "1 --help", "1 {"7".repeat(256)}"] {
      expect run_command("yard replace {typed}").exit_code == 2
    }

    expect run_command("yard list") == says("1 active A1")
  })
}

test "nothing typed as a code exits with 0 unless it's admitted" with scenarios {
  with_yard(() => {
    for typed in ["--help", "-h", "--version", "--", "", "1 2", "7".repeat(256)] {
      expect run_command("yard check {typed}").exit_code == 2
    }

    expect run_command("yard check help") == refuses("denied: unknown code")
    expect run_command("--help").exit_code == 0
  })
}

test "a mistyped folder isn't taken for an empty yard, and init replaces nothing" with scenarios {
  with_yard(() => {
    expect run_command("yard grant 1 A1") == says("granted A1")
    expect run_command("yrad grant 2 B2") == fails_with(`"yrad/": no such file or folder`)
    expect run_command("yard init") == fails_with(`"yard/codes": it already exists`)
    expect run_command("yard check 1") == says("admitted A1")
  })
}

type Verb = grant | replace | revoke | lockout | restore | check | overlock | release | vacate
type Few = Int where 0 <= it < 3

// The yard as README.md describes it, with no files or hashing.
type Model {
  units: Map<Int, Text> = Map(),
  locked: Set<Int> = Set(),
  revoked: Set<Int> = Set(),
  overlocked: Set<Text> = Set(),
  ever_overlocked: Set<Text> = Set(),
}

fn Model.knows(self, unit: Text) -> Bool { @ever_overlocked.has(unit) or @units.values().has(unit) }

fn Model.unit_reply(edit self, verb: Verb, unit: Text) -> Text {
  if not @knows(unit) { return "refused: unknown unit" }
  if verb == :overlock {
    @overlocked.add(unit)
    @ever_overlocked.add(unit)
    return "overlocked {unit}"
  }

  _ = @overlocked.swap_remove(unit)
  if verb == :release { return "released {unit}" }
  for code, owner in @units {
    if owner == unit { @revoked.add(code) }
  }

  "vacated {unit}"
}

fn Model.holds(self, code: Int) -> Bool { @units.has(code) and not @revoked.has(code) }

fn Model.replace_reply(edit self, old_code: Int, new_code: Int) -> Text {
  unit = copy @units.get(old_code) else return "refused: unknown code"
  if @revoked.has(old_code) {
    is_repeat = @holds(new_code) and @units[new_code] == unit
    return if is_repeat { "replaced {unit}" } else { "refused: revoked" }
  }

  if new_code == old_code { return "refused: same code" }
  if @holds(new_code) {
    if @units[new_code] != unit { return "refused: in use for another unit" }
    if @locked.has(new_code) and not @locked.has(old_code) { return "refused: locked out" }
    if @locked.has(old_code) and not @locked.has(new_code) { return "refused: in use" }
  }

  @revoked.add(old_code)
  @units[new_code] = unit
  _ = @revoked.swap_remove(new_code)
  if @locked.has(old_code) { @locked.add(new_code) } else { _ = @locked.swap_remove(new_code) }
  "replaced {unit}"
}

fn Model.reply(edit self, verb: Verb, code: Int, new_unit: Text) -> Text {
  no = if verb == :check { "denied" } else { "refused" }
  if verb == :grant and (not @units.has(code) or @revoked.has(code)) {
    if @overlocked.has(new_unit) { return "refused: overlocked" }
    @units[code] = new_unit
    _ = @revoked.swap_remove(code)
    _ = @locked.swap_remove(code)
  }

  unit = @units.get(code) else return "{no}: unknown code"
  if verb != :revoke and @revoked.has(code) { return "{no}: revoked" }
  if verb == :grant and unit != new_unit { return "{no}: in use for another unit" }
  if verb is :grant | :check and @locked.has(code) { return "{no}: locked out" }
  if verb is :grant | :check | :restore and @overlocked.has(unit) { return "{no}: overlocked" }
  match verb {
    :grant => "granted {unit}"
    :check => "admitted {unit}"
    :revoke => {
      @revoked.add(code)
      "revoked {unit}"
    }
    :lockout => {
      @locked.add(code)
      "locked out {unit}"
    }
    :restore => {
      _ = @locked.swap_remove(code)
      "restored {unit}"
    }
    :replace => panic("that's for replace_reply")
    :overlock | :release | :vacate => panic("that's for unit_reply")
  }
}

// The lines that `codes` prints for a known unit.
fn Model.codes(self, unit: Text) -> List<Text> {
  @units.keys().sorted().filter(code => @units[code] == unit).map(code => {
    if @revoked.has(code) { return "{code} revoked {unit}\n" }
    if @locked.has(code) { return "{code} locked-out {unit}\n" }
    if @overlocked.has(unit) { "{code} overlocked {unit}\n" } else { "{code} active {unit}\n" }
  })
}

fn expect_reports_of(model: Model) {
  var units = ""
  for unit in ["0", "1", "2"] {
    if not model.knows(unit) {
      expect run_command("yard codes {unit}") == refuses("refused: unknown unit")
      continue
    }

    expect run_command("yard codes {unit}") == CommandResult { stdout: model.codes(unit).join("") }
    count = model.codes(unit).count(line => not line.contains("revoked"))
    state = if count > 0 { "occupied" } else { "vacant" }
    units.add("{if model.overlocked.has(unit) { "overlocked" } else { state }} {count} {unit}\n")
  }

  expect run_command("yard units") == CommandResult { stdout: units }
}

test "batches agree with a simple model" (batches: List<List<(Verb, Few, Few)>>) with scenarios {
  with_yard(() => {
    var model = Model {}
    for steps in batches {
      var input = "", expected = ""
      for (verb, code, unit) in steps {
        // The units are spelled like the codes, which must make no difference.
        if verb is :overlock | :release | :vacate {
          input.add("{verb.name} {unit}\n")
          expected.add("{model.unit_reply(verb, "{unit}")}\n")
        } else if verb == :replace {
          new_code = unit
          input.add("replace {code} {new_code}\n")
          expected.add("{model.replace_reply(code, new_code)}\n")
        } else {
          input.add(if verb == :grant { "grant {code} {unit}\n" } else { "{verb.name} {code}\n" })
          expected.add("{model.reply(verb, code, "{unit}")}\n")
        }
      }

      expect run_command("yard batch", input: input)
        == CommandResult { exit_code: Int(expected.contains(":")), stdout: expected }
    }

    expect_reports_of(model)
  })
}

pub fn file_of(folder: Str) -> List<u8> {
  read_file_bytes("{folder}/codes") else panic("init made it")
}

// Makes an empty yard with a fixed key, so that codes always fall in the same buckets. An old one
// is from before yards had ids.
pub fn create_with_fixed_key(folder: Path, is_old: Bool) {
  key = [u8(1); 16]
  main_host().run_function(() => {
    if is_old { create_old_yard(folder, key) } else { pager.create(folder, key) }
  })
}

pub fn long_grant(number: Int) -> Text { "grant {long_code(number)} {long_unit}" }

// A yard where code 0 is revoked, code 1 is locked out, and the next grant splits a bucket that has
// an overflow page. The file has a fixed key, so that the codes always fall in the same buckets.
pub fn with_full_yard(is_old: Bool = false, scene: fn()) {
  with_machine(() => {
    create_with_fixed_key("yard", is_old)
    grants = List.filled_by(17, number => "{long_grant(number)}\n").join("")
    input = "{grants}revoke {long_code(0)}\nlockout {long_code(1)}\n"
    expect run_command("yard batch", input: input).exit_code == 0
    expect run_command("yard verify") == says("ok: 17 records, 3 buckets, 1 overflow page")
    scene()
  })
}

// The commands that tests try on that yard.
pub type Job =
  | splitting_grant
  | replace
  | revoke
  | lockout
  | restore
  | check
  | overlock
  | release
  | vacate

pub fn Job.arguments(self) -> Text {
  match self {
    :splitting_grant => "yard {long_grant(17)}"
    :replace => "yard replace {long_code(2)} {long_code(17)}"
    :restore => "yard restore {long_code(1)}"
    :revoke | :lockout | :check => "yard {@name} {long_code(2)}"
    :overlock | :release | :vacate => "yard {@name} {long_unit}"
  }
}

// If this fails, the hash, the addressing or the layout has changed, and existing files may be
// misread. Give the header a new signature along with the new checksum.
test "the file's format stays the same" with scenarios {
  (is_old, checksum) = each((true, 1798475342), (false, 3090797178))
  with_full_yard(is_old: is_old, () => {
    file = file_of("yard")
    header = Header.decode(file[..page_size]) else panic("it's intact")
    expect header.encode() == file[..page_size]

    // The stamp is random.
    expect crc.crc32(0, Header { ..header, stamp: 1 }.encode() + file[page_size..]) == checksum
  })
}

test "a split spreads an overflowing bucket over two" with scenarios {
  with_full_yard(() => {
    expect run_command(Job.splitting_grant.arguments()).exit_code == 0
    expect run_command("yard verify") == says("ok: 18 records, 4 buckets, 0 overflow pages")
  })
}

// The test of the format shows that this is a file from before units had records, byte for byte.
test "a file from before overlocks has none, and a unit's change reaches all its codes"
    with scenarios {
  with_full_yard(is_old: true, () => {
    before = run_command("yard list")
    expect run_command("yard units") == says("occupied 16 {long_unit}")
    expect run_command(Job.overlock.arguments()) == says("overlocked {long_unit}")
    expect run_command("yard list").stdout == before.stdout.replace("active", "overlocked")

    // The unit's own record has split a bucket, but isn't counted.
    expect run_command("yard verify") == says("ok: 17 records, 4 buckets, 0 overflow pages")
    expect run_command(Job.release.arguments()) == says("released {long_unit}")
    expect run_command("yard list") == before
    expect run_command(Job.vacate.arguments()) == says("vacated {long_unit}")
    expect run_command("yard units") == says("vacant 0 {long_unit}")
  })
}

fn signature() -> List<u8> { file_of("yard")[4..16] }

test "the first overlock gives the file a signature that older programs refuse" with scenarios {
  (is_old, first, second) = each((true, "v1", "v2"), (false, "v3", "v4"))
  with_machine(() => {
    if is_old { create_with_fixed_key("yard", is_old: true) } else { _ = run_command("yard init") }
    expect run_command("yard batch", input: "grant 1 A1\nrelease A1\nvacate A1\n").exit_code == 0
    expect signature() == "gatecodes {first}".bytes
    expect run_command("yard overlock A1") == says("overlocked A1")
    expect run_command("yard grant 2 B2") == says("granted B2")
    expect signature() == "gatecodes {second}".bytes

    // This pins the layout of a unit's entry, and of an overlocked code's.
    expect run_command("yard overlock B2") == says("overlocked B2")
    file = file_of("yard")
    expect file.contains(concat([[2, 2, 131], "B2B2"]))
      and file.contains(concat([[1, 2, 3], "2B2"]))
  })
}

// Returns the pages that a check of this code may read: the header, and then its bucket's chain.
fn pages_for(code: Text) -> List<Int> {
  file = file_of("yard")
  header = Header.decode(file[..page_size]) else panic("it's intact")
  bucket = bucket_of(siphash.siphash(header.hash_key, code), header.buckets)
  var numbers: List<Int> = [0, 1 + bucket]
  loop {
    number = numbers[numbers.size - 1]
    image = file[number * page_size..][..page_size]
    page = Page.decode(image, number, header.seed()) else panic("it's intact")
    numbers.push(page.next else return numbers)
  }
}

test "a check reads the header and its bucket's chain, and nothing else" with scenarios {
  is_batch = each(false, true)
  is_overlocked = each(false, true)
  with_full_yard(() => {
    if is_overlocked {
      // A unit with a short name doesn't split the bucket that has the overflow page.
      input = "revoke {long_code(2)}\ngrant {long_code(2)} A1\noverlock A1\n"
      expect run_command("yard batch", input: input).exit_code == 0
    }

    var longest = 0
    for number in 0..20 {
      code = long_code(number)
      expected = pages_for(code)
      (earlier, earlier_whole) = (Disk.read_at.calls.size, Fs.read.calls.size)
      checked = if is_batch {
        run_command("yard batch", input: "check {code}\n")
      } else {
        run_command("yard check {code}")
      }

      expect checked.exit_code
        == if (number == 2 and not is_overlocked) or 3 <= number < 17 { 0 } else { 1 }
      reads = Disk.read_at.calls[earlier..]
      expect reads.map(read => Int(read.args.at)) == expected.map(page => page * page_size)
      expect reads.all(read => read.result is some(:ok(size)) and size == page_size)

      // It looks for a journal, and reads no other file whole.
      expect Fs.read.calls[earlier_whole..].all(read => read.result is some(:failed(:missing)))
      longest = max(longest, expected.size)
    }

    expect longest == 3  // Some of the chains had an overflow page.
  })
}

test "through kills, power cuts and disk errors, a change is made whole or not at all"
    with scenarios {
  set_time_limit(120s)
  job = each(Job.splitting_grant, Job.replace, Job.revoke)
  with_full_yard(is_old: each(false, true), () => {
    check_all_or_nothing(job.arguments(), reads: ["yard list", "yard verify"])
  })
}

test "through kills, power cuts and disk errors, a unit's change reaches all its codes or none"
    with scenarios {
  set_time_limit(120s)
  job = each(Job.overlock, Job.release, Job.vacate)
  with_full_yard(() => {
    if job != :overlock { expect run_command(Job.overlock.arguments()).exit_code == 0 }
    check_all_or_nothing(job.arguments(), reads: ["yard list", "yard units"])
  })
}

test "a grant or a restore that races an overlock leaves no code that opens the gate"
    with scenarios {
  set_time_limit(120s)
  job = each(Job.splitting_grant, Job.restore)
  with_full_yard(() => {
    check_concurrent(job.arguments(), Job.overlock.arguments(), reads: ["yard list", "yard units"])
  })
}

test "a replacement that races a lockout, an overlock or a grant of its new code takes its turn"
    with scenarios {
  set_time_limit(120s)
  rival = each(Job.lockout.arguments(), Job.overlock.arguments(), "yard grant {long_code(17)} B2")
  with_full_yard(() => check_concurrent(Job.replace.arguments(), rival, reads: ["yard list"]))
}

test "whatever fails, what was acknowledged or seen at the gate stays" with scenarios {
  set_time_limit(120s)
  with_full_yard(() => {
    (granted, revoked) = simulate(() => {
      (run_command(Job.splitting_grant.arguments()), run_command(Job.revoke.arguments()))
    })

    listed = run_command("yard list")
    power_loss()
    expect run_command("yard list") == listed and listed.exit_code == 0
    if granted.stdout != "" { expect listed.stdout.contains("{long_code(17)} active") }
    if revoked.stdout != "" { expect listed.stdout.contains("{long_code(2)} revoked") }
    expect run_command("yard check {long_code(0)}") == refuses("denied: revoked")
    expect run_command("yard check {long_code(1)}") == refuses("denied: locked out")
    for number in 3..17 { expect listed.stdout.contains("{long_code(number)} active") }
  })
}

test "an init that's interrupted can be run again" with scenarios {
  with_machine(() => {
    _ = simulate(() => run_command("yard init"))
    _ = run_command("yard init")
    expect run_command("yard grant 1 A1") == says("granted A1")
    power_loss()
    expect run_command("yard list") == says("1 active A1")
  })
}

test "two commands at once act as if one ran after the other" (first: Job, second: Job)
    with scenarios {
  set_time_limit(120s)
  with_full_yard(() => check_concurrent(first.arguments(), second.arguments(), reads: [
    "yard list",
  ]))
}

table Piece   | bytes: List<u8> {
  digit       | ['7']
  umlaut      | [0xc3, 0xbc]
  latin_1     | [0xfc]
  cut_off     | [0xc3]
  private_use | [0xf4, 0x8f, 0xbb, 0xbc]
  tab         | ['\t']
}

fn spelled(pieces: [Piece]) -> List<u8> { pieces.flat_map(piece => piece.bytes) }

// Quotes a word as the runtime would pass it to main.
fn as_argument(word: [u8]) -> Text { shlex.join([system.decode_file_name(word)]) }

test "a command line and a batch take the same bytes for the same code and unit" with scenarios {
  set_time_limit(120s)
  word = spelled([each(Piece.all), each(Piece.all)])
  (code, unit) = if each(false, true) {
    (word, spelled([:digit]))
  } else {
    (spelled([:digit]), word)
  }

  with_yard(() => {
    expect run_command("other init") == CommandResult {}
    typed = run_command("yard grant {as_argument(code)} {as_argument(unit)}")
    batched = run_command("other batch", input: concat(["grant ", code, " ", unit, "\n"]))
    expect typed.exit_code == batched.exit_code
    expect run_command("yard list") == run_command("other list")
    for verb in ["check", "lockout", "restore", "revoke"] {
      expect run_command("yard {verb} {as_argument(code)}").exit_code
        == run_command("other batch", input: concat([verb, " ", code, "\n"])).exit_code
    }

    for verb in ["overlock", "release", "vacate"] {
      expect run_command("yard {verb} {as_argument(unit)}").exit_code
        == run_command("other batch", input: concat([verb, " ", unit, "\n"])).exit_code
    }

    for folder in ["yard", "other"] { expect run_command("{folder} grant 1 A1").exit_code == 0 }
    expect run_command("yard replace 1 {as_argument(code)}").exit_code
      == run_command("other batch", input: concat(["replace 1 ", code, "\n"])).exit_code
    expect run_command("yard replace {as_argument(code)} 2").exit_code
      == run_command("other batch", input: concat(["replace ", code, " 2\n"])).exit_code
    expect run_command("yard list") == run_command("other list")
  })
}
