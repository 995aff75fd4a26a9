// The rules for codes and units, as a clerk and the gate see them.
import server/scenarios { CommandResult, run_command }
import ../main {
  Job, expect_batch, file_of, invalid_reply, refuses, says, with_full_yard, with_yard,
}

test "a code is granted, locked out, restored, revoked and used again" with scenarios {
  with_yard(() => {
    expect run_command("yard check 0042") == refuses("denied: unknown code")
    expect run_command("yard grant 0042 A1") == says("granted A1")
    expect run_command("yard check 0042") == says("admitted A1")
    expect run_command("yard check 42") == refuses("denied: unknown code")
    expect run_command("yard grant 0042 B2") == refuses("refused: in use for another unit")

    expect run_command("yard lockout 0042") == says("locked out A1")
    expect run_command("yard grant 0042 A1") == refuses("refused: locked out")
    expect run_command("yard check 0042") == refuses("denied: locked out")
    expect run_command("yard restore 0042") == says("restored A1")
    expect run_command("yard check 0042") == says("admitted A1")

    expect run_command("yard revoke 0043") == refuses("refused: unknown code")
    expect run_command("yard revoke 0042") == says("revoked A1")
    expect run_command("yard revoke 0042") == says("revoked A1")
    expect run_command("yard restore 0042") == refuses("refused: revoked")
    expect run_command("yard check 0042") == refuses("denied: revoked")

    expect run_command("yard grant 0042 B2") == says("granted B2")
    expect run_command("yard check 0042") == says("admitted B2")
  })
}

test "units are overlocked, released and vacated" with scenarios {
  with_yard(() => {
    expect_batch(1, [
      ("grant 11 A1", "granted A1"),
      ("grant 12 A1", "granted A1"),
      ("grant 13 A1", "granted A1"),
      ("grant 21 RV 2", "granted RV 2"),
      ("grant A1 C3", "granted C3"),
      ("lockout 12", "locked out A1"),
      ("revoke 13", "revoked A1"),
      ("overlock A1", "overlocked A1"),
      ("overlock A1", "overlocked A1"),
      ("overlock a1", "refused: unknown unit"),
      ("check 11", "denied: overlocked"),
      ("check 12", "denied: locked out"),
      ("check 13", "denied: revoked"),
      ("check A1", "admitted C3"),
      ("grant 14 A1", "refused: overlocked"),
      ("grant 13 A1", "refused: overlocked"),
      ("grant 11 A1", "refused: overlocked"),
      ("grant 12 A1", "refused: locked out"),
      ("grant 21 A1", "refused: in use for another unit"),
      ("restore 11", "refused: overlocked"),
      ("restore 12", "refused: overlocked"),
      ("restore 13", "refused: revoked"),
      ("check 14", "denied: unknown code"),
    ])

    expect run_command("yard codes A1") == says("11 overlocked A1\n12 locked-out A1\n13 revoked A1")
    expect run_command("yard release A1") == says("released A1")
    expect_batch(2, [
      ("check 11", "admitted A1"),
      ("check 12", "denied: locked out"),
      ("check 13", "denied: revoked"),
      ("release C3", "released C3"),
      ("overlock RV 2", "overlocked RV 2"),
      ("revoke 21", "revoked RV 2"),
      ("grant 21 C3", "granted C3"),
      ("check 21", "admitted C3"),
      ("grant 22 RV 2", "refused: overlocked"),
      ("grant 13 D4", "granted D4"),
      ("overlock A1", "overlocked A1"),
      ("vacate A1", "vacated A1"),
      ("vacate A1", "vacated A1"),
      ("check 11", "denied: revoked"),
      ("check 12", "denied: revoked"),
      ("check 13", "admitted D4"),
      ("grant 15 A1", "granted A1"),
      ("check 15", "admitted A1"),
      ("overlock C3", "overlocked C3"),
      ("lockout 21", "locked out C3"),
      ("release C3", "released C3"),
      ("vacate D4", "vacated D4"),
      ("vacate", invalid_reply),
    ])

    expect run_command("yard units")
      == says("occupied 1 A1\noccupied 2 C3\nvacant 0 D4\noverlocked 0 RV 2")
    expect run_command("yard list") == says(
      "11 revoked A1\n12 revoked A1\n13 revoked D4\n15 active A1\n21 locked-out C3\nA1 active C3"
    )
    expect run_command("yard vacate B9") == refuses("refused: unknown unit")
  })
}

test "a unit's change that's repeated reaches the codes that it gained in between" with scenarios {
  with_yard(() => {
    expect_batch(1, [
      ("grant 51 V", "granted V"),
      ("vacate V", "vacated V"),
      ("vacate V", "vacated V"),
      ("grant 52 V", "granted V"),
      ("vacate V", "vacated V"),
      ("check 52", "denied: revoked"),
      ("grant 51 B", "granted B"),
      ("vacate V", "vacated V"),
      ("check 51", "admitted B"),
      ("grant 53 V", "granted V"),
      ("overlock V", "overlocked V"),
      ("replace 53 54", "replaced V"),
      ("overlock V", "overlocked V"),
      ("check 54", "denied: overlocked"),
      ("release V", "released V"),
      ("release V", "released V"),
      ("check 54", "admitted V"),
      ("overlock V", "overlocked V"),
      ("check 54", "denied: overlocked"),
      ("vacate V", "vacated V"),
      ("grant 52 V", "granted V"),
      ("vacate V", "vacated V"),
      ("check 52", "denied: revoked"),
    ])

    expect run_command("yard list") == says("51 active B\n52 revoked V\n53 revoked V\n54 revoked V")
  })
}

test "a unit stays shut with no codes left, until it's released or vacated" with scenarios {
  (verb, reply) = each(("release", "released RV 2"), ("vacate", "vacated RV 2"))
  with_yard(() => {
    expect run_command("yard grant 1 'RV 2'") == says("granted RV 2")
    expect run_command("yard overlock 'RV 2'") == says("overlocked RV 2")
    expect run_command("yard check 1") == refuses("denied: overlocked")
    expect_batch(0, [("revoke 1", "revoked RV 2"), ("grant 1 A1", "granted A1")])
    expect run_command("yard grant 2 'RV 2'") == refuses("refused: overlocked")
    expect run_command("yard verify") == says("ok: 1 record, 1 bucket, 0 overflow pages")

    for _ in 0..2 { expect run_command("yard {verb} 'RV 2'") == says(reply) }
    expect run_command("yard grant 2 'RV 2'") == says("granted RV 2")
    expect run_command("yard list") == says("1 active A1\n2 active RV 2")
  })
}

test "a unit whose codes have all moved is known only if it has ever been overlocked"
    with scenarios {
  with_yard(() => {
    expect run_command("yard units") == CommandResult {}
    input = "grant 1 A1\ngrant 2 B2\noverlock A1\nrelease B2\nvacate A1\nvacate B2\n"
    expect run_command("yard batch", input: input + "grant 1 C3\ngrant 2 C3\n").exit_code == 0
    expect run_command("yard units") == says("vacant 0 A1\noccupied 2 C3")
    expect run_command("yard codes A1") == CommandResult {}
    for verb in ["codes", "overlock", "release", "vacate"] {
      expect run_command("yard {verb} B2") == refuses("refused: unknown unit")
    }

    expect_batch(2, [("codes A1", invalid_reply), ("units", invalid_reply)])
  })
}

test "units come in the order of their bytes, with counts in plain digits" with scenarios {
  with_yard(() => {
    names = ["Ä1", "a1", "B2", "B10", "B 1", "B"]
    input = names.map(unit => "grant {unit.replace(" ", "_")} {unit}\n")
      + List.filled_by(1000, code => "grant {code} B\n")
    expect run_command("yard batch", input: input.join("")).exit_code == 0
    expect run_command("yard units") == says(
      "occupied 1001 B\noccupied 1 B 1\noccupied 1 B10\noccupied 1 B2\noccupied 1 a1\noccupied 1 Ä1"
    )
  })
}

test "codes are replaced, and keep their lockouts" with scenarios {
  with_yard(() => {
    expect_batch(0, [
      ("grant 11 A1", "granted A1"),
      ("grant 12 A1", "granted A1"),
      ("grant 21 RV 2", "granted RV 2"),
      ("grant 31 C3", "granted C3"),
      ("revoke 31", "revoked C3"),
      ("lockout 21", "locked out RV 2"),
    ])

    expect run_command("yard replace 11 0042") == says("replaced A1")
    expect_batch(1, [
      ("check 11", "denied: revoked"),
      ("check 0042", "admitted A1"),
      ("check 12", "admitted A1"),
      ("replace 11 0042", "replaced A1"),
      ("replace 11 13", "refused: revoked"),
      ("replace 42 13", "refused: unknown code"),
      ("check 13", "denied: unknown code"),
      ("replace 21 22", "replaced RV 2"),
      ("check 21", "denied: revoked"),
      ("check 22", "denied: locked out"),
      ("replace 21 22", "replaced RV 2"),
      ("check 22", "denied: locked out"),
      ("restore 22", "restored RV 2"),
      ("replace 21 22", "replaced RV 2"),
      ("check 22", "admitted RV 2"),
    ])

    expect_batch(2, [
      ("replace 12 31", "replaced A1"),
      ("check 31", "admitted A1"),
      ("replace 31 32", "replaced A1"),
      ("replace 12 31", "refused: revoked"),
      ("replace 22 23", "replaced RV 2"),
      ("vacate RV 2", "vacated RV 2"),
      ("check 23", "denied: revoked"),
      ("replace 32", invalid_reply),
      ("replace 32 33 34", invalid_reply),
      ("check 32", "admitted A1"),
    ])

    expect run_command("yard replace 99 98") == refuses("refused: unknown code")
    expect run_command("yard list") == says(
      "0042 active A1\n11 revoked A1\n12 revoked A1\n21 revoked RV 2\n22 revoked RV 2\n"
        + "23 revoked RV 2\n31 revoked A1\n32 active A1"
    )
    expect run_command("yard units") == says("occupied 2 A1\nvacant 0 RV 2")
  })
}

test "a replacement takes nobody's code, and gets around no lockout or overlock" with scenarios {
  with_yard(() => {
    expect_batch(1, [
      ("grant 11 A1", "granted A1"),
      ("grant 12 A1", "granted A1"),
      ("grant 13 A1", "granted A1"),
      ("grant 21 B2", "granted B2"),
      ("lockout 12", "locked out A1"),
      ("replace 11 21", "refused: in use for another unit"),
      ("replace 11 12", "refused: locked out"),
      ("replace 11 11", "refused: same code"),
      ("replace 12 12", "refused: same code"),
      ("replace 12 13", "refused: in use"),
      ("lockout 13", "locked out A1"),
      ("replace 12 13", "replaced A1"),
      ("check 13", "denied: locked out"),
      ("overlock A1", "overlocked A1"),
      ("replace 11 14", "replaced A1"),
      ("replace 11 14", "replaced A1"),
      ("replace 13 15", "replaced A1"),
      ("check 14", "denied: overlocked"),
      ("release A1", "released A1"),
    ])

    expect run_command("yard list") == says(
      "11 revoked A1\n12 revoked A1\n13 revoked A1\n14 active A1\n15 locked-out A1\n21 active B2"
    )
  })
}

test "replacing a locked-out code locks out no other code of its unit" with scenarios {
  with_yard(() => {
    expect_batch(0, [
      ("grant 1 A", "granted A"),
      ("grant 2 A", "granted A"),
      ("grant 3 A", "granted A"),
      ("grant 4 A", "granted A"),
      ("grant 9 B", "granted B"),
      ("lockout 1", "locked out A"),
    ])

    expect run_command("yard replace 1 2") == refuses("refused: in use")
    expect_batch(1, [
      ("check 1", "denied: locked out"),
      ("check 2", "admitted A"),
      ("replace 1 1", "refused: same code"),
      ("replace 1 9", "refused: in use for another unit"),
      ("replace 2 1", "refused: locked out"),
      ("overlock A", "overlocked A"),
      ("replace 1 2", "refused: in use"),
      ("replace 4 2", "replaced A"),
      ("check 2", "denied: overlocked"),
      ("release A", "released A"),
      ("check 2", "admitted A"),
      ("lockout 3", "locked out A"),
      ("replace 1 3", "replaced A"),
      ("replace 3 4", "replaced A"),
      ("check 4", "denied: locked out"),
      ("replace 1 2", "replaced A"),
      ("check 2", "admitted A"),
    ])

    expect run_command("yard list")
      == says("1 revoked A\n2 active A\n3 revoked A\n4 locked-out A\n9 active B")
  })
}

test "list and verify cover every record" with scenarios {
  with_yard(() => {
    expect run_command("yard list") == CommandResult {}
    for command in ["grant 3 C3", "grant 1 A1", "grant 2 B2", "revoke 3", "lockout 1"] {
      expect run_command("yard {command}").exit_code == 0
    }

    expect run_command("yard list") == says("1 locked-out A1\n2 active B2\n3 revoked C3")
    expect run_command("yard verify") == says("ok: 3 records, 1 bucket, 0 overflow pages")
  })
}

test "repeating a replacement or a unit's change leaves the file as it is" with scenarios {
  job = each(Job.replace, Job.overlock, Job.release, Job.vacate)
  was_overlocked = each(false, true)
  with_full_yard(() => {
    if was_overlocked { expect run_command(Job.overlock.arguments()).exit_code == 0 }
    first = run_command(job.arguments())
    file = file_of("yard")
    expect run_command(job.arguments()) == first and file_of("yard") == file
  })
}
