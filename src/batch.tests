// How a batch reads its input, and which lines share a commit.
import server/scenarios { CommandResult, becomes_true, run_command, start_command, wait }
import ./helpers { long_code, long_unit }
import ./main { invalid_reply, long_grant, says, with_yard }

test "a batch answers every line in order, and acts on none that's invalid or cut off"
    with scenarios {
  with_yard(() => {
    input = "grant 1 A 1\r\n\nlockout 1\ncheck 1\nrevoke 1 now\nrestore 1\nrevoke 1"
    expect run_command("yard batch", input: input) == CommandResult {
      exit_code: 2,
      stdout: "granted A 1\n{invalid_reply}\nlocked out A 1\ndenied: locked out\n{invalid_reply}\nrestored A 1\n"
        + "invalid: the line has no newline, so it may have been cut off\n",
    }

    expect run_command("yard list") == says("1 active A 1")
  })
}

test "a batch that's waiting for input lets others in, and sees their changes" with scenarios {
  with_yard(() => {
    gate = start_command("yard batch")
    gate.type_text("grant 1 A1\nche")
    expect becomes_true(1s, () => gate.stdout() == "granted A1\n")
    expect run_command("yard revoke 1") == says("revoked A1")
    gate.type_text("ck 1\n")
    expect becomes_true(1s, () => gate.stdout() == "granted A1\ndenied: revoked\n")
  })
}

test "a batch joins a line that arrives a byte at a time" with scenarios {
  with_yard(() => {
    clerk = start_command("yard batch")
    for byte in "grant 123 A1\r\ncheck 123\n".bytes {
      clerk.type_bytes([byte])
      wait(10ms)
    }

    clerk.close_input()
    expect clerk.wait_for_exit(1s) == 0 and clerk.stdout() == "granted A1\nadmitted A1\n"
  })
}

fn long_overlocks(count: Int) -> Text { "overlock {long_unit}\n".repeat(count) }

test "long lines that change units share a commit, however many chunks they fill" with scenarios {
  with_yard(() => {
    expect run_command("yard {long_grant(1)}").exit_code == 0
    earlier = Disk.read_at.calls.count(read => read.args.at == 0)
    expect run_command("yard batch", input: long_overlocks(1000))
      == CommandResult { stdout: "overlocked {long_unit}\n".repeat(1000) }

    // Each transaction reads the header once.
    expect Disk.read_at.calls.count(read => read.args.at == 0) == earlier + 1
  })
}

test "a batch that looks for more lines answers those that it has, and loses none that come later"
    with scenarios {
  with_yard(() => {
    expect run_command("yard {long_grant(1)}").exit_code == 0
    clerk = start_command("yard batch")
    clerk.type_text("{long_overlocks(100)}che")
    expect becomes_true(1s, () => clerk.stdout().lines().size == 100)
    clerk.type_text("ck {long_code(1)}\n")
    clerk.close_input()
    expect clerk.wait_for_exit(1s) == 1 and clerk.stdout().lines()[100..] == ["denied: overlocked"]
  })
}

test "input that fails behind a chunk isn't taken for its end" {
  Stdin.read.answer_next(:ok(long_overlocks(100).into_bytes()))
  Stdin.read.answer_next(:failed(:other))
  expect read_input() fails io.Error { reason: :other, .. }
}
