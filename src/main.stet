// The gatecodes command. README.md describes it.
import cli
import io
import system
import tasks
import ./lines
import ./operands { TypedCode, TypedUnit }
import ./pager { HardLinked }
import ./pages { Damage }
import ./records { Code, Record, Unit }
import ./reports
import ./yard { Reply, Request }

// Keeps a storage yard's gate codes in FOLDER.
data Options { folder: cli.File, command: Command }

type Command =
  | init  // make an empty file of codes
  | grant(code: TypedCode, unit: TypedUnit)  // let a code open the gate for a unit
  | replace(old_code: TypedCode, new_code: TypedCode)  // swap a code for a new one
  | revoke(code: TypedCode)  // take a code away
  | lockout(code: TypedCode)  // suspend one code
  | restore(code: TypedCode)  // lift a lockout
  | check(code: TypedCode)  // exit with 0 only if the gate should open
  | overlock(unit: TypedUnit)  // shut a unit to all its codes, as for unpaid rent
  | release(unit: TypedUnit)  // lift an overlock
  | vacate(unit: TypedUnit)  // revoke all of a unit's codes, and lift any overlock
  | batch  // answer the nine commands above from standard input, one on each line
  | list  // print every code, with its status and unit
  | codes(unit: TypedUnit)  // print one unit's lines of the list
  | units  // print every unit, with its state and how many of its codes aren't revoked
  | verify  // read the whole file, and report any damage

Options is cli.Cli { folder as "FOLDER", command as "COMMAND" }

const exit_ok: u8 = 0
const exit_refused: u8 = 1
const exit_usage: u8 = 2
const exit_failed: u8 = 3

fn exit_code_for(reply: Reply) -> u8 {
  claim result
    == if reply is :admitted(_) | :changed(_, _) | :replaced(_) | :changed_unit(_, _) {
      0
    } else {
      1
    }

  match reply {
    :admitted(_) | :changed(_, _) | :replaced(_) | :changed_unit(_, _) => exit_ok
    :denied(_) | :refused(_) => exit_refused
  }
}

fn init(folder: Path) -> u8 {
  pager.create(folder, pages.hash_key_of(Random.bytes(16)))
  exit_ok
}

// The engine was asked just this, and its reply is all that was printed and gave the exit code.
spec fn has_answered(folder: Path, request: Request, exit_code: u8) -> Bool {
  any yard.answer(asked_of, asked) returned replies {
    asked_of == folder
      and asked == [request]
      and replies is [reply]
      and io.printed() == lines.wording(reply) + ['\n']
      and exit_code == match request {
        :check(_) => if reply is :admitted(_) { 0 } else { 1 }
        :change(_, _) => if reply is :changed(_, _) { 0 } else { 1 }
        :replace(_, _) => if reply is :replaced(_) { 0 } else { 1 }
        :change_unit(_, _) => if reply is :changed_unit(_, _) { 0 } else { 1 }
      }
  }
}

// The request that a command stands for, if it's one of the nine.
spec fn request_in(command: Command) -> Request? {
  match command {
    :grant(TypedCode { code }, TypedUnit { unit }) => :change(code, :grant(unit))
    :replace(replaced, successor) => :replace(replaced.code, successor.code)
    :revoke(TypedCode { code }) => :change(code, :revoke)
    :lockout(TypedCode { code }) => :change(code, :lock_out)
    :restore(TypedCode { code }) => :change(code, :restore)
    :check(TypedCode { code }) => :check(code)
    :overlock(TypedUnit { unit }) => :change_unit(unit, :overlock)
    :release(TypedUnit { unit }) => :change_unit(unit, :release)
    :vacate(TypedUnit { unit }) => :change_unit(unit, :vacate)
    :init | :batch | :list | :codes(_) | :units | :verify => none
  }
}

fn answer_one(folder: Path, request: Request) -> u8 {
  // Nothing is acknowledged until it has been committed.
  claim before io.write_stdout(_) { yard.answer returned _ }
  claim yard.answer.calls.size <= 1
  claim if succeeds { has_answered(folder, request, result) }

  reply = yard.answer(folder, [request])[0]
  io.write_stdout("{lines.reply_text(reply)}\n")
  exit_code_for(reply)
}

// A smaller chunk means that the batch is keeping up with its input.
const large_chunk_bytes = 16 * 1024

// About as many as a chunk holds when they're short, so the gate waits no longer for long ones.
const lines_to_gather = 5000
const time_to_gather = 100ms

// Each commit that changes a unit reads the whole file, and long names fit only a few hundred lines
// in a chunk. So this adds the input that's right behind such a chunk, to share its commit.
fn with_following_input(take chunk: List<u8>) -> List<u8> {
  claim if succeeds {
    every Stdin.read(_) returned answer { answer is not :failed(_) | :malformed }
  }

  if chunk.size < large_chunk_bytes or not lines.may_change_a_unit(chunk) { return chunk }
  var input = chunk, line_count = input.count(byte => byte == '\n')
  tasks.limit_waits(
    time_to_gather,
    () => while line_count < lines_to_gather {
      match Stdin.read(64 * 1024) {
        :ok(more) => {
          line_count += more.count(byte => byte == '\n')
          input.extend(more)
        }
        :closed | :timed_out | :canceled => break  // A read that times out has taken nothing.
        :failed(reason) => fail io.Error { path: "standard input", reason }
        :malformed => fail io.Error { path: "standard input", reason: :other }
      }
    },
  )

  input
}

// Lines that arrive together share one commit. The file isn't locked while this waits for input
// or prints, so the gate keeps working meanwhile.
fn batch(folder: Path) -> u8 {
  claim if succeeds {
    every answer_lines(_, _) returned worst { worst <= result }
  }

  // Input that can't be read is never taken for its end.
  claim if succeeds {
    io.read_stdin_chunk never failed and with_following_input never failed
  }

  var pending = List<u8>(), exit_code = exit_ok
  while io.read_stdin_chunk() is some(first) {
    chunk = with_following_input(first)
    last_newline = chunk.find_last('\n') else {
      pending.extend(chunk)
      continue
    }

    pending.extend(chunk[..=last_newline])
    exit_code = max(exit_code, answer_lines(folder, pending.lines()))
    pending = copy chunk[last_newline + 1..]
  }

  // The input's writer may have died, and "revoke 1234" may be the start of "revoke 12345".
  if not pending.is_empty() {
    io.write_stdout("invalid: the line has no newline, so it may have been cut off\n")
    return exit_usage
  }

  exit_code
}

const invalid_line = "invalid: expected grant CODE UNIT, or replace OLD NEW, "
  + "or revoke, lockout, restore or check CODE, or overlock, release or vacate UNIT"

// The reply to the last of these lines, or none if that's invalid. Only valid lines have replies.
spec fn last_reply(parsed: [Request?], replies: [Reply]) -> Reply? {
  _ = try (try parsed.last())
  replies.get(parsed.count(request => request is not none) - 1)
}

// What a batch prints for these lines: one line for each, in order.
spec fn transcript(parsed: [Request?], replies: [Reply]) -> [u8] {
  if parsed.is_empty() { return [] }
  earlier = transcript(parsed[..parsed.size - 1], replies)
  reply = last_reply(parsed, replies) else return earlier + invalid_line.bytes + ['\n']
  earlier + lines.wording(reply) + ['\n']
}

// Prints one line for each, and returns the worst of their exit codes.
fn answer_lines(folder: Path, input: [[u8]]) -> u8 {
  claim before io.write_stdout(_) { yard.answer returned _ }
  claim yard.answer.calls.size <= 1

  spec requests = input.map(line => lines.parse_request(line))
  claim if succeeds {
    any yard.answer(asked_of, asked) returned replies {
      asked_of == folder
        and asked == requests.filter_map(request => request)
        and io.printed() == transcript(requests, replies)
        and result
          == if requests.has(none) {
            2
          } else if replies.any(reply => reply is :denied(_) | :refused(_)) {
            1
          } else {
            0
          }
    }
  }

  parsed = input.map(line => lines.parse_request(line))
  replies = yard.answer(folder, parsed.filter_map(request => request))
  var output = "", answered = 0, exit_code = exit_ok
  for done, request in parsed {
    invariant answered == parsed[..done].count(earlier => earlier is not none)
    invariant output.bytes == transcript(parsed[..done], replies)
    invariant exit_code
      == if parsed[..done].has(none) {
        2
      } else if replies[..answered].any(reply => reply is :denied(_) | :refused(_)) {
        1
      } else {
        0
      }

    if request is none {
      output.add("{invalid_line}\n")
      exit_code = exit_usage
    } else {
      output.add("{lines.reply_text(replies[answered])}\n")
      exit_code = max(exit_code, exit_code_for(replies[answered]))
      answered += 1
    }
  }

  io.write_stdout(output)
  exit_code
}

// All are read before any is printed, so that a stalled pipe can't hold the file's lock.
fn print_records(found: [(Code, Record)]) -> u8 {
  var output = ""
  for (code, record) in found { output.add("{lines.record_text(code, record)}\n") }
  io.write_stdout(output)
  exit_ok
}

fn list_codes(folder: Path, unit: Unit) -> u8 {
  if reports.codes_of(folder, unit) is some(found) { return print_records(found) }
  io.write_stdout("{lines.reply_text(:refused(:unknown_unit))}\n")
  exit_refused
}

fn list_units(folder: Path) -> u8 {
  var output = ""
  for (unit, summary) in reports.list_units(folder) {
    output.add("{lines.unit_text(unit, summary)}\n")
  }

  io.write_stdout(output)
  exit_ok
}

fn verify(folder: Path) -> u8 {
  io.write_stdout("{lines.summary_text(reports.verify(folder))}\n")
  exit_ok
}

fn run(folder: Path, command: Command) -> u8 {
  claim if succeeds and request_in(command) is some(request) {
    has_answered(folder, request, result)
  }

  match command {
    :init => init(folder)
    :grant(TypedCode { code }, TypedUnit { unit }) =>
      answer_one(folder, :change(code, :grant(unit)))
    :replace(replaced, successor) => answer_one(folder, :replace(replaced.code, successor.code))
    :revoke(TypedCode { code }) => answer_one(folder, :change(code, :revoke))
    :lockout(TypedCode { code }) => answer_one(folder, :change(code, :lock_out))
    :restore(TypedCode { code }) => answer_one(folder, :change(code, :restore))
    :check(TypedCode { code }) => answer_one(folder, :check(code))
    :overlock(TypedUnit { unit }) => answer_one(folder, :change_unit(unit, :overlock))
    :release(TypedUnit { unit }) => answer_one(folder, :change_unit(unit, :release))
    :vacate(TypedUnit { unit }) => answer_one(folder, :change_unit(unit, :vacate))
    :batch => batch(folder)
    :list => print_records(reports.list(folder))
    :codes(TypedUnit { unit }) => list_codes(folder, unit)
    :units => list_units(folder)
    :verify => verify(folder)
  }
}

fn main() -> u8 {
  // One of the nine commands exits with 3, or else with the code for the reply that it printed.
  // A command line that isn't understood exits with 2, unless it's a single word like --help.
  claim result == 3
    or (any cli.read<Options>(_, _, _, _, _) returned options {
      request_in(options.command) is not some(request)
        or has_answered(options.folder.path(), request, result)
    })
    or (cli.read<Options> failed _
      and (result == 2 or any Env.args() returned words { words.size <= 1 }))

  // Printing the help would end the program with 0, which the claim above couldn't see.
  claim before cli.read<Options>(_, _, _, _, prints_help) { not prints_help }
  claim every batch(_) returned worst { result == worst }

  options = cli.read<Options>("gatecodes", prints_help: false) catch e {
    // A gate opens on 0, so `FOLDER check --help` mustn't exit with it.
    exit_code = cli.report(e)
    return if Env.args().size > 1 { exit_usage } else { exit_code }
  }

  run(options.folder.path(), options.command) catch e {
    match e {
      io.Error(failure) => io.report(exit_failed, "gatecodes: {failure}")
      Damage(damage) =>
        io.report(exit_failed, "gatecodes: damaged: {system.unquoted_line(damage.problem)}")
      HardLinked(_) => io.report(
        exit_failed,
        "gatecodes: the file `codes` has a hard link, so a kill could lose codes. Remove the link",
      )
    }
  }
}
