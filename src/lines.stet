// The engine's answers as lines of text.
import ./records { Code, Record }
import ./yard { Reply, Summary }

// A reply names the unit, so that a clerk notices a mistyped code. It never repeats the code, which
// is a secret that shouldn't end up in a log.
pub fn reply_text(reply: Reply) -> Text {
  match reply {
    :admitted(unit) => "admitted {unit}"
    :denied(reason) => "denied: {reason.text}"
    :changed(:grant(_), unit) => "granted {unit}"
    :changed(:revoke, unit) => "revoked {unit}"
    :changed(:lock_out, unit) => "locked out {unit}"
    :changed(:restore, unit) => "restored {unit}"
    :refused(reason) => "refused: {reason.text}"
  }
}

pub fn record_text(code: Code, record: Record) -> Text {
  "{code} {record.status.text} {record.unit}"
}

pub fn summary_text(summary: Summary) -> Text {
  "ok: {summary.records.with_noun("record", "records")}, "
    + "{summary.buckets.with_noun("bucket", "buckets")}, "
    + summary.overflow_pages.with_noun("overflow page", "overflow pages")
}
