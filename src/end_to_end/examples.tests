// Whole sessions with the command.
import server/scenarios { CommandResult, run_command }
import ../main { fails_with, invalid_reply, refuses, says, with_yard }

test "README.md's tenant moves in, falls behind with the rent and moves out" with scenarios {
  with_yard(() => {
    expect run_command("yard grant 0042 A1") == says("granted A1")
    expect run_command("yard check 0042") == says("admitted A1")
    expect run_command("yard replace 0042 7319") == says("replaced A1")
    expect run_command("yard check 0042") == refuses("denied: revoked")

    expect run_command("yard overlock A1") == says("overlocked A1")
    expect run_command("yard check 7319") == refuses("denied: overlocked")
    expect run_command("yard release A1") == says("released A1")
    expect run_command("yard check 7319") == says("admitted A1")

    expect run_command("yard vacate A1") == says("vacated A1")
    expect run_command("yard check 7319") == refuses("denied: revoked")
    expect run_command("yard units") == says("vacant 0 A1")
  })
}

test "odd lines in a batch, a forgotten unit and a mistyped folder" with scenarios {
  with_yard(() => {
    input = "grant -x B10\r\ngrant 2 B2\ngrant 3 a1\ngrant 4 C3\n\noverlock C3\nvacate C3\n"
      + "vacate B2\ngrant 4 a1\nreplace 3 2\noverlock B2\nrevoke -x"
    expect run_command("yard batch", input: input) == CommandResult {
      exit_code: 2,
      stdout: "granted B10\ngranted B2\ngranted a1\ngranted C3\n{invalid_reply}\noverlocked C3\n"
        + "vacated C3\nvacated B2\ngranted a1\nreplaced a1\nrefused: unknown unit\n"
        + "invalid: the line has no newline, so it may have been cut off\n",
    }

    expect run_command("yard init") == fails_with(`"yard/codes": it already exists`)
    expect run_command("yard check -- -x") == says("admitted B10")
    expect run_command("yard units") == says("occupied 1 B10\nvacant 0 C3\noccupied 2 a1")
    expect run_command("yard codes B2") == refuses("refused: unknown unit")
    expect run_command("yrad check 2") == fails_with(`"yrad/": no such file or folder`)
    expect run_command("yard verify") == says("ok: 4 records, 1 bucket, 0 overflow pages")
  })
}
