// Lemmas about a series of requests.
part of yard

proof fn only_its_own_changes_move_a_code(requests: [Request]) {
  claim every code: Code, record: Record {
    if (record.status == :active and not suspends(requests, code))
        or (record.status == :revoked and not grants(requests, code)) {
      every done in 0..=requests.size { latest(code, record, requests[..done]) == record }
    }
  }
}
