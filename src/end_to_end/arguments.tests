// What the command line accepts as a folder, a code or a unit.
import shlex
import system
import server/scenarios { CommandResult, run_command }
import ../main { fails_with, refuses, says, with_yard }

test "a replacement needs exactly two valid codes" with scenarios {
  with_yard(() => {
    expect run_command("yard grant 1 A1") == says("granted A1")
    for typed in ["", "1", "1 2 3", "1 ''", "1 '2 3'", "'' 2", "1 --help", "1 {"7".repeat(256)}"] {
      expect run_command("yard replace {typed}").exit_code == 2
    }

    expect run_command("yard list") == says("1 active A1")
  })
}

test "nothing typed as a code exits with 0 unless it's admitted" with scenarios {
  with_yard(() => {
    for typed in ["--help", "-h", "--version", "--", "", "1 2", "7".repeat(256)] {
      expect run_command("yard check {typed}").exit_code == 2
    }

    expect run_command("yard check help") == refuses("denied: unknown code")
    expect run_command("--help").exit_code == 0
  })
}

test "a mistyped folder isn't taken for an empty yard, and init replaces nothing" with scenarios {
  with_yard(() => {
    expect run_command("yard grant 1 A1") == says("granted A1")
    expect run_command("yrad grant 2 B2") == fails_with(`"yrad/": no such file or folder`)
    expect run_command("yard init") == fails_with(`"yard/codes": it already exists`)
    expect run_command("yard check 1") == says("admitted A1")
  })
}

table Piece   | bytes: List<u8> {
  digit       | ['7']
  umlaut      | [0xc3, 0xbc]
  latin_1     | [0xfc]
  cut_off     | [0xc3]
  private_use | [0xf4, 0x8f, 0xbb, 0xbc]
  tab         | ['\t']
}

fn spelled(pieces: [Piece]) -> List<u8> { pieces.flat_map(piece => piece.bytes) }

// Quotes a word as the runtime would pass it to main.
fn as_argument(word: [u8]) -> Text { shlex.join([system.decode_file_name(word)]) }

test "a command line and a batch take the same bytes for the same code and unit" with scenarios {
  set_time_limit(120s)
  word = spelled([each(Piece.all), each(Piece.all)])
  (code, unit) = if each(false, true) {
    (word, spelled([:digit]))
  } else {
    (spelled([:digit]), word)
  }

  with_yard(() => {
    expect run_command("other init") == CommandResult {}
    typed = run_command("yard grant {as_argument(code)} {as_argument(unit)}")
    batched = run_command("other batch", input: concat(["grant ", code, " ", unit, "\n"]))
    expect typed.exit_code == batched.exit_code
    expect run_command("yard list") == run_command("other list")
    for verb in ["check", "lockout", "restore", "revoke"] {
      expect run_command("yard {verb} {as_argument(code)}").exit_code
        == run_command("other batch", input: concat([verb, " ", code, "\n"])).exit_code
    }

    for verb in ["overlock", "release", "vacate"] {
      expect run_command("yard {verb} {as_argument(unit)}").exit_code
        == run_command("other batch", input: concat([verb, " ", unit, "\n"])).exit_code
    }

    for folder in ["yard", "other"] { expect run_command("{folder} grant 1 A1").exit_code == 0 }
    expect run_command("yard replace 1 {as_argument(code)}").exit_code
      == run_command("other batch", input: concat(["replace 1 ", code, "\n"])).exit_code
    expect run_command("yard replace {as_argument(code)} 2").exit_code
      == run_command("other batch", input: concat(["replace ", code, " 2\n"])).exit_code
    expect run_command("yard list") == run_command("other list")
  })
}
