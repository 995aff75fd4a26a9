// Requests and answers as lines of text.
import ./records { Code, Record, Unit, UnitChange }
import ./reports { Summary, UnitSummary }
import ./yard { Reply, Request }

// The line that asks for a request.
pub spec fn spelling(request: Request) -> [u8] {
  match request {
    :check(code) => "check ".bytes + code.bytes
    :change(code, :grant(unit)) => "grant ".bytes + code.bytes + [' '] + unit.bytes
    :change(code, :revoke) => "revoke ".bytes + code.bytes
    :change(code, :lock_out) => "lockout ".bytes + code.bytes
    :change(code, :restore) => "restore ".bytes + code.bytes
    :replace(old_code, new_code) => "replace ".bytes + old_code.bytes + [' '] + new_code.bytes
    :change_unit(unit, :overlock) => "overlock ".bytes + unit.bytes
    :change_unit(unit, :release) => "release ".bytes + unit.bytes
    :change_unit(unit, :vacate) => "vacate ".bytes + unit.bytes
  }
}

// Reads a line such as "check 0042". A unit is always the rest of the line.
pub fn parse_request(line: [u8]) -> Request? {
  claim if result is some(request) { line == spelling(request) }

  (verb, some(operands)) = (try line.utf8()).cut(' ') else return none
  if UnitChange.from_name(verb) is some(change) {
    return :change_unit(try Unit.of(operands), change)
  }

  (word, rest) = operands.cut(' ')
  code = try Code.of(word)
  match (verb, rest) {
    ("grant", some(unit)) => :change(code, :grant(try Unit.of(unit)))
    ("replace", some(new_code)) => :replace(code, try Code.of(new_code))
    ("revoke", none) => :change(code, :revoke)
    ("lockout", none) => :change(code, :lock_out)
    ("restore", none) => :change(code, :restore)
    ("check", none) => :check(code)
    else => none
  }
}

expect parse_request("grant 0042 Row B 12") == :change("0042", :grant("Row B 12"))

expect parse_request(each("", "check", "check ", "check 1 2", "grant 1", "grant 1 ", "open 1"))
  is none

expect parse_request("replace 11 0042") == :replace("11", "0042")
expect parse_request(each("replace 1", "replace 1 ", "replace 1  2", "replace 1 2 3")) is none
expect parse_request("overlock Row B 12") == :change_unit("Row B 12", :overlock)
expect parse_request(each("vacate", "vacate ", "release  A1", "overlock A1 ")) is none
expect parse_request(concat(["check ", [0xff]])) is none

// Returns true if any of these lines changes a unit, and seldom otherwise. It doesn't parse them.
pub fn may_change_a_unit(input: [u8]) -> Bool {
  UnitChange.all.any(change => input.contains("{change.name} "))
}

expect may_change_a_unit(concat(["check 1\n", each("overlock", "release", "vacate"), " A1\n"]))
expect not may_change_a_unit("grant 1 A1\nrevoke 1\n")

// The line that stands for a reply, without its newline.
pub spec fn wording(reply: Reply) -> [u8] {
  match reply {
    :admitted(unit) => "admitted ".bytes + unit.bytes
    :denied(reason) => "denied: ".bytes + reason.text.bytes
    :changed(:grant(_), unit) => "granted ".bytes + unit.bytes
    :changed(:revoke, unit) => "revoked ".bytes + unit.bytes
    :changed(:lock_out, unit) => "locked out ".bytes + unit.bytes
    :changed(:restore, unit) => "restored ".bytes + unit.bytes
    :replaced(unit) => "replaced ".bytes + unit.bytes
    :changed_unit(:overlock, unit) => "overlocked ".bytes + unit.bytes
    :changed_unit(:release, unit) => "released ".bytes + unit.bytes
    :changed_unit(:vacate, unit) => "vacated ".bytes + unit.bytes
    :refused(reason) => "refused: ".bytes + reason.text.bytes
  }
}

// A reply names the unit, so that a clerk notices a mistyped code. It never repeats the code, which
// is a secret that shouldn't end up in a log.
pub fn reply_text(reply: Reply) -> Text {
  claim result.bytes == wording(reply)

  // Whatever a unit is called, no other reply reads as an admission or spills onto a second line.
  claim result.starts_with("admitted") == (reply is :admitted(_))
  claim every byte in result.bytes { byte != '\n' and byte != '\r' }

  match reply {
    :admitted(unit) => "admitted {unit}"
    :denied(reason) => "denied: {reason.text}"
    :changed(:grant(_), unit) => "granted {unit}"
    :changed(:revoke, unit) => "revoked {unit}"
    :changed(:lock_out, unit) => "locked out {unit}"
    :changed(:restore, unit) => "restored {unit}"
    :replaced(unit) => "replaced {unit}"
    :changed_unit(:overlock, unit) => "overlocked {unit}"
    :changed_unit(:release, unit) => "released {unit}"
    :changed_unit(:vacate, unit) => "vacated {unit}"
    :refused(reason) => "refused: {reason.text}"
  }
}

pub fn record_text(code: Code, record: Record) -> Text {
  "{code} {record.status.text} {record.unit}"
}

pub fn unit_text(unit: Unit, summary: UnitSummary) -> Text {
  state = if summary.is_overlocked {
    "overlocked"
  } else if summary.held_codes > 0 {
    "occupied"
  } else {
    "vacant"
  }

  "{state} {summary.held_codes} {unit}"
}

pub fn summary_text(summary: Summary) -> Text {
  "ok: {summary.records.with_noun("record", "records")}, "
    + "{summary.buckets.with_noun("bucket", "buckets")}, "
    + summary.overflow_pages.with_noun("overflow page", "overflow pages")
}
