// The `batch` command, which answers requests from standard input, one on each line.
import io
import tasks
import ./exit_codes { exit_code_for, exit_ok, exit_usage }
import ./lines
import ./yard { Reply, Request }

// A smaller chunk means that the batch is keeping up with its input.
const large_chunk_bytes = 16 * 1024

// About as many as a chunk holds when they're short, so the gate waits no longer for long ones.
const lines_to_gather = 5000
const time_to_gather = 100ms

// Each commit that changes a unit reads the whole file, and long names fit only a few hundred lines
// in a chunk. So this adds the input that's right behind such a chunk, to share its commit.
fn with_following_input(take chunk: List<u8>) -> List<u8> {
  claim if succeeds {
    every Stdin.read(_) returned answer { answer is not :failed(_) | :malformed }
  }

  if chunk.size < large_chunk_bytes or not lines.may_change_a_unit(chunk) { return chunk }
  var input = chunk, line_count = input.count(byte => byte == '\n')
  tasks.limit_waits(
    time_to_gather,
    () => while line_count < lines_to_gather {
      match Stdin.read(64 * 1024) {
        :ok(more) => {
          line_count += more.count(byte => byte == '\n')
          input.extend(more)
        }
        :closed | :timed_out | :canceled => break  // A read that times out has taken nothing.
        :failed(reason) => fail io.Error { path: "standard input", reason }
        :malformed => fail io.Error { path: "standard input", reason: :other }
      }
    },
  )

  input
}

// Lines that arrive together share one commit. The file isn't locked while this waits for input
// or prints, so the gate keeps working meanwhile.
pub fn run(folder: Path) -> u8 {
  claim if succeeds {
    every answer_lines(_, _) returned worst { worst <= result }
  }

  // Input that can't be read is never taken for its end.
  claim if succeeds {
    io.read_stdin_chunk never failed and with_following_input never failed
  }

  var pending = List<u8>(), exit_code = exit_ok
  while io.read_stdin_chunk() is some(first) {
    chunk = with_following_input(first)
    last_newline = chunk.find_last('\n') else {
      pending.extend(chunk)
      continue
    }

    pending.extend(chunk[..=last_newline])
    exit_code = max(exit_code, answer_lines(folder, pending.lines()))
    pending = copy chunk[last_newline + 1..]
  }

  // The input's writer may have died, and "revoke 1234" may be the start of "revoke 12345".
  if not pending.is_empty() {
    io.write_stdout("invalid: the line has no newline, so it may have been cut off\n")
    return exit_usage
  }

  exit_code
}

const invalid_line = "invalid: expected grant CODE UNIT, or replace OLD NEW, "
  + "or revoke, lockout, restore or check CODE, or overlock, release or vacate UNIT"

// The reply to the last of these lines, or none if that's invalid. Only valid lines have replies.
spec fn last_reply(parsed: [Request?], replies: [Reply]) -> Reply? {
  _ = try (try parsed.last())
  replies.get(parsed.count(request => request is not none) - 1)
}

// What a batch prints for these lines: one line for each, in order.
spec fn transcript(parsed: [Request?], replies: [Reply]) -> [u8] {
  if parsed.is_empty() { return [] }
  earlier = transcript(parsed[..parsed.size - 1], replies)
  reply = last_reply(parsed, replies) else return earlier + invalid_line.bytes + ['\n']
  earlier + lines.wording(reply) + ['\n']
}

// Prints one line for each, and returns the worst of their exit codes.
fn answer_lines(folder: Path, input: [[u8]]) -> u8 {
  claim before io.write_stdout(_) { yard.answer returned _ }
  claim yard.answer.calls.size <= 1

  spec requests = input.map(line => lines.parse_request(line))
  claim if succeeds {
    any yard.answer(asked_of, asked) returned replies {
      asked_of == folder
        and asked == requests.filter_map(request => request)
        and io.printed() == transcript(requests, replies)
        and result
          == if requests.has(none) {
            2
          } else if replies.any(reply => reply is :denied(_) | :refused(_)) {
            1
          } else {
            0
          }
    }
  }

  parsed = input.map(line => lines.parse_request(line))
  replies = yard.answer(folder, parsed.filter_map(request => request))
  var output = "", answered = 0, exit_code = exit_ok
  for done, request in parsed {
    invariant answered == parsed[..done].count(earlier => earlier is not none)
    invariant output.bytes == transcript(parsed[..done], replies)
    invariant exit_code
      == if parsed[..done].has(none) {
        2
      } else if replies[..answered].any(reply => reply is :denied(_) | :refused(_)) {
        1
      } else {
        0
      }

    if request is none {
      output.add("{invalid_line}\n")
      exit_code = exit_usage
    } else {
      output.add("{lines.reply_text(replies[answered])}\n")
      exit_code = max(exit_code, exit_code_for(replies[answered]))
      answered += 1
    }
  }

  io.write_stdout(output)
  exit_code
}
