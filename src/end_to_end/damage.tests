// Files that can't be trusted: damaged, hard-linked, too long, or mixed with another yard's.
import file_details
import io
import server/scenarios { CommandResult, main_host, run_command, write_file }
import ../helpers { long_code }
import ../main {
  create_with_fixed_key, expect_batch, fails_with, file_of, long_grant, says, with_yard,
}
import ../pages { page_size }

test "a damaged file gives no answer" with scenarios {
  with_yard(() => {
    expect run_command("yard grant 1 A1") == says("granted A1")
    expect run_command("yard revoke 1") == says("revoked A1")
    intact = file_of("yard")

    var changed = copy intact
    changed[4096 + 24] = 0  // The record's status now says that it's active.
    write_file("yard/codes", changed)
    expect run_command("yard check 1") == fails_with("damaged: page 1 is unreadable")
    for command in [
      "grant 2 B2", "replace 1 2", "overlock A1", "vacate B2", "list", "codes A1", "units",
      "verify",
    ] {
      expect run_command("yard {command}") == fails_with("damaged: page 1 is unreadable")
    }

    write_file("yard/codes", intact[..5000])
    expect run_command("yard check 1") == fails_with("damaged: page 1 has been cut off")
    write_file("yard/codes", "")
    expect run_command("yard check 1") == fails_with("damaged: the header is unreadable")
    expect run_command("yard grant 2 B2") == fails_with("damaged: the header is unreadable")

    write_file("yard/codes", intact)
    write_file("yard/journal", "")
    expect run_command("yard check 1") == fails_with("damaged: the journal is unreadable")
  })
}

const all_changes: List<Text> = [
  "grant 2 B2", "replace 11 12", "revoke 11", "lockout 11", "restore 11", "overlock A1",
  "release A1", "vacate A1",
]

const all_reports: List<Text> = ["list", "codes A1", "units", "verify"]

fn all_files() -> Map<Text, List<u8>> { main_host().edit_disk((edit disk) => copy disk.files) }

// Each command exits with 3, gives this message and changes no file.
fn expect_all_fail(folder: Str, commands: [Text], message: Str) {
  files = all_files()
  for command in commands {
    expect run_command("{folder} {command}") == fails_with(message)
    expect all_files() == files
  }
}

test "a hard-linked file is refused in both folders, until the link is removed" with scenarios {
  with_yard(() => {
    expect run_command("yard grant 11 A1") == says("granted A1")
    main_host().run_function(() => {
      io.make_folders("gate")
      file_details.make_hard_link("yard/codes", "gate/codes")
    })

    for folder in ["yard", "gate"] {
      expect_all_fail(
        folder,
        all_changes + all_reports + ["check 11", "init"],
        "the file `codes` has a hard link, so a kill could lose codes. Remove the link",
      )
    }

    main_host().run_function(() => io.remove("gate/codes"))
    expect run_command("yard check 11") == says("admitted A1")
  })
}

fn with_two_yards(scene: fn()) {
  with_yard(() => {
    expect run_command("yard grant 11 A1") == says("granted A1")
    expect run_command("other init") == CommandResult {}
    expect run_command("other grant 99 Z9") == says("granted Z9")
    scene()
  })
}

test "another yard's page is damage" with scenarios {
  with_two_yards(() => {
    write_file("yard/codes", file_of("yard")[..page_size] + file_of("other")[page_size..])
    commands = ["check 99", "check 11"] + all_changes + all_reports
    expect_all_fail("yard", commands, "damaged: page 1 is unreadable")
  })
}

fn grant_many(folder: Str, from: Int, count: Size) {
  input = List.filled_by(count, i => "{long_grant(from + i)}\n").join("")
  expect run_command("{folder} batch", input: input).exit_code == 0
}

test "another yard's header is damage, even if its pages came with it" with scenarios {
  copied = each(1, 2) * page_size
  with_two_yards(() => {
    grant_many("yard", 0, 20)
    write_file("yard/codes", file_of("other")[..copied] + file_of("yard")[copied..])
    commands = ["check 99", "check 11"] + all_changes + all_reports
    expect_all_fail("yard", commands, "damaged: the header belongs to another yard")
  })
}

type YardSize = Int where 1 <= it <= 20

test "whichever of another yard's pages are copied in, a command is right or reports damage" (
  own_size: YardSize,
  other_size: YardSize,
  is_other_old: Bool,
  is_copied: [Bool; 6],
) with scenarios {
  set_time_limit(120s)
  with_yard(() => {
    if is_other_old {
      create_with_fixed_key("other", is_old: true)
    } else {
      _ = run_command("other init")
    }

    grant_many("yard", 0, own_size)
    grant_many("other", 100, other_size)
    (intact, foreign) = (file_of("yard"), file_of("other"))
    var mixed = copy intact
    for number, image in foreign.chunks(page_size).list() {
      at = number * page_size
      if is_copied.get(number) == true and at < mixed.size {
        mixed[at..at + page_size].copy_from(image)
      }
    }

    checks = [0, own_size - 1, 100, 99 + other_size].map(number => "check {long_code(number)}")
    for command in checks + [long_grant(50), "revoke {long_code(0)}", "list", "verify"] {
      write_file("yard/codes", intact)
      right = run_command("yard {command}")
      write_file("yard/codes", mixed)
      files = all_files()
      given = run_command("yard {command}")
      if given != right or (command == "verify" and mixed != intact) {
        expect given.exit_code == 3 and given.stdout == "" and all_files() == files
        expect given.stderr.starts_with("gatecodes: damaged: ")
      }
    }
  })
}

test "a yard that's moved or copied still works" with scenarios {
  with_yard(() => {
    expect run_command("yard grant 11 A1") == says("granted A1")
    for path, contents in all_files() { write_file(path.replace("yard/", "copied/"), contents) }
    write_file("bare/codes", file_of("yard"))
    main_host().run_function(() => io.rename("yard", "moved"))
    for folder in ["copied", "bare", "moved"] {
      expect run_command("{folder} replace 11 12") == says("replaced A1")
      expect run_command("{folder} check 12") == says("admitted A1")
    }
  })
}

test "a file that's longer than its header says is damage, except to a check" with scenarios {
  has_older_header = each(true, false)
  with_yard(() => {
    expect run_command("yard grant 11 A1") == says("granted A1")
    earlier = file_of("yard")
    if has_older_header {
      grant_many("yard", 0, 20)
      write_file("yard/codes", earlier[..page_size] + file_of("yard")[page_size..])
    } else {
      write_file("yard/codes", earlier + [0])
      expect run_command("yard check 11") == says("admitted A1")
      expect_batch(0, [("check 11", "admitted A1")])
      expect run_command("yard list") == says("11 active A1")
    }

    expect_all_fail(
      "yard",
      all_changes + ["verify"],
      "damaged: the file is longer than its header says",
    )
  })
}

// Without its own key, a yard couldn't tell another's journal from its own.
test "no two yards begin with the same header" with scenarios {
  with_yard(() => {
    expect run_command("other init") == CommandResult {}
    expect file_of("other") != file_of("yard")
  })
}
