// Helpers for tests that run the real main on a simulated machine. Those tests are in batch.tests
// and in end_to_end/, which has a file for each subject.
import server/scenarios { CommandResult, main_host, read_file_bytes, run_command }
import ./helpers { create_old_yard, long_code, long_unit }

// Runs the scene on a new machine with an empty disk, where `run_command` runs the real main.
pub fn with_machine(scene: fn()) { scenarios.run(main, autostart: false, scene) }

pub fn with_yard(scene: fn()) {
  with_machine(() => {
    expect run_command("yard init") == CommandResult {}
    scene()
  })
}

pub fn says(line: Str) -> CommandResult { CommandResult { stdout: "{line}\n" } }
pub fn refuses(line: Str) -> CommandResult { CommandResult { exit_code: 1, stdout: "{line}\n" } }

pub fn fails_with(message: Str) -> CommandResult {
  CommandResult { exit_code: 3, stderr: "gatecodes: {message}\n" }
}

pub const invalid_reply = "invalid: expected grant CODE UNIT, or replace OLD NEW, "
  + "or revoke, lockout, restore or check CODE, or overlock, release or vacate UNIT"

// Sends the lines as one batch, and expects each to get the reply beside it.
pub fn expect_batch(exit_code: u8, exchanges: [(Str, Str)]) {
  input = exchanges.map(((line, _)) => "{line}\n").join("")
  stdout = exchanges.map(((_, reply)) => "{reply}\n").join("")
  expect run_command("yard batch", input: input) == CommandResult { exit_code, stdout }
}

pub fn file_of(folder: Str) -> List<u8> {
  read_file_bytes("{folder}/codes") else panic("init made it")
}

// Makes an empty yard with a fixed key, so that codes always fall in the same buckets. An old one
// is from before yards had ids.
pub fn create_with_fixed_key(folder: Path, is_old: Bool) {
  key = [u8(1); 16]
  main_host().run_function(() => {
    if is_old { create_old_yard(folder, key) } else { pager.create(folder, key) }
  })
}

pub fn long_grant(number: Int) -> Text { "grant {long_code(number)} {long_unit}" }

// A yard where code 0 is revoked, code 1 is locked out, and the next grant splits a bucket that has
// an overflow page. The file has a fixed key, so that the codes always fall in the same buckets.
pub fn with_full_yard(is_old: Bool = false, scene: fn()) {
  with_machine(() => {
    create_with_fixed_key("yard", is_old)
    grants = List.filled_by(17, number => "{long_grant(number)}\n").join("")
    input = "{grants}revoke {long_code(0)}\nlockout {long_code(1)}\n"
    expect run_command("yard batch", input: input).exit_code == 0
    expect run_command("yard verify") == says("ok: 17 records, 3 buckets, 1 overflow page")
    scene()
  })
}

// The commands that tests try on that yard.
pub type Job =
  | splitting_grant
  | replace
  | revoke
  | lockout
  | restore
  | check
  | overlock
  | release
  | vacate

pub fn Job.arguments(self) -> Text {
  match self {
    :splitting_grant => "yard {long_grant(17)}"
    :replace => "yard replace {long_code(2)} {long_code(17)}"
    :restore => "yard restore {long_code(1)}"
    :revoke | :lockout | :check => "yard {@name} {long_code(2)}"
    :overlock | :release | :vacate => "yard {@name} {long_unit}"
  }
}
