// Lemmas about a series of requests.
part of yard

proof fn a_record_stays(code: Code, record: Record, requests: [Request]) {
  require (record.status == :active and not suspends(requests, code))
    or (record.status == :revoked and not grants(requests, code))
  decreases requests.size

  claim latest(code, record, requests) == record

  if requests.size > 0 { a_record_stays(code, record, requests[..requests.size - 1]) }
}

proof fn only_its_own_changes_move_a_code(requests: [Request]) {
  claim every code: Code, record: Record {
    if (record.status == :active and not suspends(requests, code))
        or (record.status == :revoked and not grants(requests, code)) {
      every done in 0..=requests.size { latest(code, record, requests[..done]) == record }
    }
  } by {
    prove every done in 0..=requests.size { latest(code, record, requests[..done]) == record } by {
      a_record_stays(code, record, requests[..done])
    }
  }
}
