// The `batch` command, which answers requests from standard input, one on each line.
import io
import tasks
import ./exit_codes { exit_code_for, exit_ok, exit_usage }
import ./lines
import ./yard { Reply, Request }

const max_chunk_bytes = 64 * 1024

// What one wait for input brought. One that ran out of time has taken nothing.
type Arrival = chunk(List<u8>) | end | out_of_time

// This isn't `io.read_stdin_chunk`, which gives the same error for some failures as for a timeout.
fn read_chunk() -> Arrival {
  match Stdin.read(max_chunk_bytes) {
    :ok(chunk) => :chunk(chunk)
    :closed => :end
    :timed_out | :canceled => :out_of_time
    :failed(reason) => fail io.error("standard input", reason)
    :malformed => fail io.error("standard input", :other)
  }
}

// A smaller chunk means that the batch is keeping up with its input.
const large_chunk_bytes = 16 * 1024

// About as many as a chunk holds when they're short, so the gate waits no longer for long ones.
const lines_to_gather = 5000
const time_to_gather = 100ms

// Returns the input for the next commit, or none at its end. That's usually one chunk. But each
// commit that changes a unit reads the whole file, and long names fit only a few hundred lines in a
// chunk. So the input that's right behind such a chunk is gathered too.
fn read_input() -> List<u8>? {
  // Input that can't be read is never taken for its end.
  claim if succeeds {
    every Stdin.read(_) returned answer { answer is not :failed(_) | :malformed }
  }

  claim if succeeds and result is none { last Stdin.read(_) returned :closed }

  var input = match read_chunk() {
    :chunk(first) => first
    :end => return none
    :out_of_time => fail io.error("standard input", :canceled)
  }

  if input.size < large_chunk_bytes or not lines.may_change_a_unit(input) { return input }
  var line_count = input.count(byte => byte == '\n')
  tasks.limit_waits(
    time_to_gather,
    () => while line_count < lines_to_gather and read_chunk() is :chunk(more) {
      line_count += more.count(byte => byte == '\n')
      input.extend(more)
    },
  )

  input
}

// Lines that arrive together share one commit. The file isn't locked while this waits for input
// or prints, so the gate keeps working meanwhile.
pub fn run(folder: Path) -> u8 {
  claim if succeeds {
    every answer_lines(_, _) returned worst { worst <= result }
  }

  // Input that can't be read is never taken for its end.
  claim if succeeds { read_input never failed }

  var pending = List<u8>(), exit_code = exit_ok
  while read_input() is some(input) {
    last_newline = input.find_last('\n') else {
      pending.extend(input)
      continue
    }

    pending.extend(input[..=last_newline])
    exit_code = max(exit_code, answer_lines(folder, pending.lines()))
    pending = copy input[last_newline + 1..]
  }

  // The input's writer may have died, and "revoke 1234" may be the start of "revoke 12345".
  if not pending.is_empty() {
    io.write_stdout("invalid: the line has no newline, so it may have been cut off\n")
    return exit_usage
  }

  exit_code
}

const invalid_line = "invalid: expected grant CODE UNIT, or replace OLD NEW, "
  + "or revoke, lockout, restore or check CODE, or overlock, release or vacate UNIT"

// The reply to the last of these lines, or none if that's invalid. Only valid lines have replies.
spec fn last_reply(parsed: [Request?], replies: [Reply]) -> Reply? {
  _ = try (try parsed.last())
  replies.get(parsed.count(request => request is not none) - 1)
}

// What a batch prints for these lines: one line for each, in order.
spec fn transcript(parsed: [Request?], replies: [Reply]) -> [u8] {
  if parsed.is_empty() { return [] }
  earlier = transcript(parsed[..parsed.size - 1], replies)
  reply = last_reply(parsed, replies) else return earlier + invalid_line.bytes + ['\n']
  earlier + lines.wording(reply) + ['\n']
}

// Prints one line for each, and returns the worst of their exit codes.
fn answer_lines(folder: Path, input: [[u8]]) -> u8 {
  claim before io.write_stdout(_) { yard.answer returned _ }
  claim yard.answer.calls.size <= 1

  spec requests = input.map(line => lines.parse_request(line))
  claim if succeeds {
    any yard.answer(asked_of, asked) returned replies {
      asked_of == folder
        and asked == requests.filter_map(request => request)
        and io.printed() == transcript(requests, replies)
        and result
          == if requests.has(none) {
            2
          } else if replies.any(reply => reply is :denied(_) | :refused(_)) {
            1
          } else {
            0
          }
    }
  }

  parsed = input.map(line => lines.parse_request(line))
  replies = yard.answer(folder, parsed.filter_map(request => request))
  var output = "", answered = 0, exit_code = exit_ok
  for done, request in parsed {
    invariant answered == parsed[..done].count(earlier => earlier is not none)
    invariant output.bytes == transcript(parsed[..done], replies)
    invariant exit_code
      == if parsed[..done].has(none) {
        2
      } else if replies[..answered].any(reply => reply is :denied(_) | :refused(_)) {
        1
      } else {
        0
      }

    if request is none {
      output.add("{invalid_line}\n")
      exit_code = exit_usage
    } else {
      output.add("{lines.reply_text(replies[answered])}\n")
      exit_code = max(exit_code, exit_code_for(replies[answered]))
      answered += 1
    }
  }

  io.write_stdout(output)
  exit_code
}
