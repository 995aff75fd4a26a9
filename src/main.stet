// The gatecodes command. README.md describes it.
import cli
import io
import system
import ./batch
import ./exit_codes { exit_code_for, exit_failed, exit_ok, exit_refused, exit_usage }
import ./lines
import ./operands { TypedCode, TypedUnit }
import ./pager { HardLinked }
import ./pages { Damage }
import ./records { Code, Record, Unit }
import ./reports
import ./yard { Request }

// Keeps a storage yard's gate codes in FOLDER.
data Options { folder: cli.File, command: Command }

type Command =
  | init  // make an empty file of codes
  | grant(code: TypedCode, unit: TypedUnit)  // let a code open the gate for a unit
  | replace(old_code: TypedCode, new_code: TypedCode)  // swap a code for a new one
  | revoke(code: TypedCode)  // take a code away
  | lockout(code: TypedCode)  // suspend one code
  | restore(code: TypedCode)  // lift a lockout
  | check(code: TypedCode)  // exit with 0 only if the gate should open
  | overlock(unit: TypedUnit)  // shut a unit to all its codes, as for unpaid rent
  | release(unit: TypedUnit)  // lift an overlock
  | vacate(unit: TypedUnit)  // revoke all of a unit's codes, and lift any overlock
  | batch  // answer the nine commands above from standard input, one on each line
  | list  // print every code, with its status and unit
  | codes(unit: TypedUnit)  // print one unit's lines of the list
  | units  // print every unit, with its state and how many of its codes aren't revoked
  | verify  // read the whole file, and report any damage

Options is cli.Cli { folder as "FOLDER", command as "COMMAND" }

fn init(folder: Path) -> u8 {
  pager.create(folder, pages.hash_key_of(Random.bytes(16)))
  exit_ok
}

// The engine was asked just this, and its reply is all that was printed and gave the exit code.
spec fn has_answered(folder: Path, request: Request, exit_code: u8) -> Bool {
  any yard.answer(asked_of, asked) returned replies {
    asked_of == folder
      and asked == [request]
      and replies is [reply]
      and io.printed() == lines.wording(reply) + ['\n']
      and exit_code == match request {
        :check(_) => if reply is :admitted(_) { 0 } else { 1 }
        :change(_, _) => if reply is :changed(_, _) { 0 } else { 1 }
        :replace(_, _) => if reply is :replaced(_) { 0 } else { 1 }
        :change_unit(_, _) => if reply is :changed_unit(_, _) { 0 } else { 1 }
      }
  }
}

// The request that a command stands for, if it's a check or a change.
spec fn request_in(command: Command) -> Request? {
  match command {
    :grant(TypedCode { code }, TypedUnit { unit }) => :change(code, :grant(unit))
    :replace(replaced, successor) => :replace(replaced.code, successor.code)
    :revoke(TypedCode { code }) => :change(code, :revoke)
    :lockout(TypedCode { code }) => :change(code, :lock_out)
    :restore(TypedCode { code }) => :change(code, :restore)
    :check(TypedCode { code }) => :check(code)
    :overlock(TypedUnit { unit }) => :change_unit(unit, :overlock)
    :release(TypedUnit { unit }) => :change_unit(unit, :release)
    :vacate(TypedUnit { unit }) => :change_unit(unit, :vacate)
    :init | :batch | :list | :codes(_) | :units | :verify => none
  }
}

fn answer_and_print(folder: Path, request: Request) -> u8 {
  // Nothing is acknowledged until it has been committed.
  claim before io.write_stdout(_) { yard.answer returned _ }
  claim yard.answer.calls.size <= 1
  claim if succeeds { has_answered(folder, request, result) }

  reply = yard.answer(folder, [request])[0]
  io.write_stdout("{lines.reply_text(reply)}\n")
  exit_code_for(reply)
}

// All are read before any is printed, so that a stalled pipe can't hold the file's lock.
fn print_records(found: [(Code, Record)]) -> u8 {
  var output = ""
  for (code, record) in found { output.add("{lines.record_text(code, record)}\n") }
  io.write_stdout(output)
  exit_ok
}

fn list_codes(folder: Path, unit: Unit) -> u8 {
  if reports.codes_of(folder, unit) is some(found) { return print_records(found) }
  io.write_stdout("{lines.reply_text(:refused(:unknown_unit))}\n")
  exit_refused
}

fn list_units(folder: Path) -> u8 {
  var output = ""
  for (unit, summary) in reports.list_units(folder) {
    output.add("{lines.unit_text(unit, summary)}\n")
  }

  io.write_stdout(output)
  exit_ok
}

fn verify(folder: Path) -> u8 {
  io.write_stdout("{lines.summary_text(reports.verify(folder))}\n")
  exit_ok
}

fn run(folder: Path, command: Command) -> u8 {
  claim if succeeds and request_in(command) is some(request) {
    has_answered(folder, request, result)
  }

  match command {
    :init => init(folder)
    :grant(TypedCode { code }, TypedUnit { unit }) =>
      answer_and_print(folder, :change(code, :grant(unit)))
    :replace(replaced, successor) =>
      answer_and_print(folder, :replace(replaced.code, successor.code))
    :revoke(TypedCode { code }) => answer_and_print(folder, :change(code, :revoke))
    :lockout(TypedCode { code }) => answer_and_print(folder, :change(code, :lock_out))
    :restore(TypedCode { code }) => answer_and_print(folder, :change(code, :restore))
    :check(TypedCode { code }) => answer_and_print(folder, :check(code))
    :overlock(TypedUnit { unit }) => answer_and_print(folder, :change_unit(unit, :overlock))
    :release(TypedUnit { unit }) => answer_and_print(folder, :change_unit(unit, :release))
    :vacate(TypedUnit { unit }) => answer_and_print(folder, :change_unit(unit, :vacate))
    :batch => batch.run(folder)
    :list => print_records(reports.list(folder))
    :codes(TypedUnit { unit }) => list_codes(folder, unit)
    :units => list_units(folder)
    :verify => verify(folder)
  }
}

fn main() -> u8 {
  // A check or a change exits with 3, or else with the code for the reply that it printed.
  // A command line that isn't understood exits with 2, unless it's a single word like --help.
  claim result == 3
    or (any cli.read<Options>(_, _, _, _, _) returned options {
      request_in(options.command) is not some(request)
        or has_answered(options.folder.path(), request, result)
    })
    or (cli.read<Options> failed _
      and (result == 2 or any Env.args() returned words { words.size <= 1 }))

  // Printing the help would end the program with 0, which the claim above couldn't see.
  claim before cli.read<Options>(_, _, _, _, prints_help) { not prints_help }
  claim every batch.run(_) returned worst { result == worst }

  options = cli.read<Options>("gatecodes", prints_help: false) catch e {
    // A gate opens on 0, so `FOLDER check --help` mustn't exit with it.
    exit_code = cli.report(e)
    return if Env.args().size > 1 { exit_usage } else { exit_code }
  }

  run(options.folder.path(), options.command) catch e {
    match e {
      io.Error(failure) => io.report(exit_failed, "gatecodes: {failure}")
      Damage(damage) =>
        io.report(exit_failed, "gatecodes: damaged: {system.unquoted_line(damage.problem)}")
      HardLinked(_) => io.report(
        exit_failed,
        "gatecodes: the file `codes` has a hard link, so a kill could lose codes. Remove the link",
      )
    }
  }
}
