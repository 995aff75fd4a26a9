// Lemmas about chains of pages.
part of chains

proof fn a_bucket_has_one_chain(sheets: [Sheet], bucket: Int, one: [Int], other: [Int], at: Int) {
  require is_chain(sheets, bucket, one), is_chain(sheets, bucket, other), 0 <= at < other.size
  decreases at

  claim at < one.size and one[at] == other[at]

  if at > 0 { a_bucket_has_one_chain(sheets, bucket, one, other, at - 1) }
}

proof fn a_chain_covers_its_bucket(sheets: [Sheet], bucket: Int, numbers: [Int]) {
  claim if is_chained(sheets, bucket) and is_chain(sheets, bucket, numbers) {
    covers(sheets, bucket, numbers)
  }

  unfold is_chained(sheets, bucket)
  prove every whole: Chain {
    if is_chain(sheets, bucket, numbers) and is_chain(sheets, bucket, whole.numbers) {
      every at in 0..whole.numbers.size { numbers.has(whole.numbers[at]) }
    }
  } by {
    prove every at in 0..whole.numbers.size { numbers.has(whole.numbers[at]) } by {
      a_bucket_has_one_chain(sheets, bucket, numbers, whole.numbers, at)
    }
  }
}

// A bucket's chain depends only on its own pages' links.
proof fn a_chain_is_left_alone(before: [Sheet], after: [Sheet], bucket: Int) {
  require is_chained(before, bucket)
  require every number in 0..before.size {
    if before[number].bucket == bucket {
      number < after.size
        and after[number].bucket == bucket
        and after[number].next == before[number].next
    }
  }

  require every number in 0..after.size {
    if after[number].bucket == bucket { number < before.size and before[number].bucket == bucket }
  }

  claim is_chained(after, bucket)

  unfold is_chained(before, bucket)
  prove every chain: Chain {
    if is_chain(before, bucket, chain.numbers) and covers(before, bucket, chain.numbers) {
      is_chained(after, bucket)
    }
  } by {
    is_chained_by(after, bucket, chain.numbers)
  }
}

proof fn is_chained_by(sheets: [Sheet], bucket: Int, numbers: [Int]) {
  require is_chain(sheets, bucket, numbers), covers(sheets, bucket, numbers)

  claim is_chained(sheets, bucket)

  chain = Chain { numbers }
  prove is_chain(sheets, bucket, chain.numbers) and covers(sheets, bucket, chain.numbers)
  unfold is_chained(sheets, bucket)
}

proof fn rewriting_a_page(before: [Sheet], buckets: Int, number: Int, sheet: Sheet) {
  claim if is_laid_out(before, buckets)
      and 0 < number < before.size
      and sheet == Sheet { ..before[number], items: sheet.items } {
    is_laid_out(before.with_item_at(number, sheet), buckets)
  } by {
    after = before.with_item_at(number, sheet)
    prove every bucket in 0..buckets { is_chained(after, bucket) } by {
      a_chain_is_left_alone(before, after, bucket)
    }
  }
}

// The file with a new page at its end, to which the page `last` now leads.
spec fn extended(sheets: [Sheet], last: Int, added: Sheet) -> [Sheet] {
  require 0 <= last < sheets.size

  (sheets + [added]).with_item_at(last, Sheet { ..sheets[last], next: sheets.size })
}

proof fn extending_a_chain(
  before: [Sheet],
  buckets: Int,
  bucket: Int,
  numbers: [Int],
  added: Sheet,
) {
  claim if is_laid_out(before, buckets)
      and 0 <= bucket < buckets
      and is_chain(before, bucket, numbers)
      and added.bucket == bucket
      and added.next == 0
      and added.is_whole {
    is_laid_out(extended(before, numbers[numbers.size - 1], added), buckets)
  } by {
    after = extended(before, numbers[numbers.size - 1], added)
    a_chain_covers_its_bucket(before, bucket, numbers)
    is_chained_by(after, bucket, numbers + [before.size])
    prove every other in 0..buckets { is_chained(after, other) } by {
      if other != bucket { a_chain_is_left_alone(before, after, other) }
    }
  }
}

proof fn a_code_is_absent(sheets: [Sheet], bucket: Int, chain: [Link], code: Code) {
  claim if covers(sheets, bucket, numbers_of(chain))
      and every link in chain { sheets.get(link.number) is some(sheet) and sheet.lacks(code) } {
    every record: Record { copies(sheets, bucket, item(code, record)) == 0 }
  } by {
    prove every number in 0..sheets.size {
      if sheets[number].bucket == bucket { sheets[number].lacks(code) }
    }
  }
}
