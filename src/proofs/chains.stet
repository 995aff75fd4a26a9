// Lemmas about chains of pages.
part of chains

proof fn a_bucket_has_one_chain(sheets: [Sheet], bucket: Int, one: [Int], other: [Int], at: Int) {
  require is_chain(sheets, bucket, one), is_chain(sheets, bucket, other), 0 <= at < other.size
  decreases at

  claim at < one.size and one[at] == other[at]

  if at > 0 { a_bucket_has_one_chain(sheets, bucket, one, other, at - 1) }
}

proof fn a_chain_covers_its_bucket(sheets: [Sheet], bucket: Int, numbers: [Int]) {
  claim if is_chained(sheets, bucket) and is_chain(sheets, bucket, numbers) {
    covers(sheets, bucket, numbers)
  }

  prove every whole: Chain {
    if is_chain(sheets, bucket, numbers) and is_chain(sheets, bucket, whole.numbers) {
      every at in 0..whole.numbers.size { numbers.has(whole.numbers[at]) }
    }
  } by {
    prove every at in 0..whole.numbers.size { numbers.has(whole.numbers[at]) } by {
      a_bucket_has_one_chain(sheets, bucket, numbers, whole.numbers, at)
    }
  }
}

// A bucket's chain depends only on its own pages' links.
proof fn a_chain_is_left_alone(before: [Sheet], after: [Sheet], bucket: Int) {
  require is_chained(before, bucket)
  require every number in 0..before.size {
    if before[number].bucket == bucket {
      number < after.size
        and after[number].bucket == bucket
        and after[number].next == before[number].next
    }
  }

  require every number in 0..after.size {
    if after[number].bucket == bucket { number < before.size and before[number].bucket == bucket }
  }

  claim is_chained(after, bucket)
}

pub proof fn is_chained_by(sheets: [Sheet], bucket: Int, numbers: [Int]) {
  require is_chain(sheets, bucket, numbers), covers(sheets, bucket, numbers)

  claim is_chained(sheets, bucket)
}

proof fn rewriting_a_page(before: [Sheet], buckets: Int, number: Int, sheet: Sheet) {
  claim if is_laid_out(before, buckets)
      and 0 < number < before.size
      and sheet == Sheet { ..before[number], items: sheet.items } {
    is_laid_out(before.with_item_at(number, sheet), buckets)
  } by {
    after = before.with_item_at(number, sheet)
    prove every bucket in 0..buckets { is_chained(after, bucket) }
  }
}

// The file with a new page at its end, to which the page `last` now leads.
spec fn extended(sheets: [Sheet], last: Int, added: Sheet) -> [Sheet] {
  require 0 <= last < sheets.size

  (sheets + [added]).with_item_at(last, Sheet { ..sheets[last], next: sheets.size })
}

proof fn extending_a_chain(
  before: [Sheet],
  buckets: Int,
  bucket: Int,
  numbers: [Int],
  added: Sheet,
) {
  claim if is_laid_out(before, buckets)
      and 0 <= bucket < buckets
      and is_chain(before, bucket, numbers)
      and added.bucket == bucket
      and added.next == 0
      and added.is_whole {
    is_laid_out(extended(before, numbers[numbers.size - 1], added), buckets)
  } by {
    after = extended(before, numbers[numbers.size - 1], added)
    a_chain_covers_its_bucket(before, bucket, numbers)
    is_chained_by(after, bucket, numbers + [before.size])
    prove every other in 0..buckets { is_chained(after, other) } by {
      if other != bucket { a_chain_is_left_alone(before, after, other) }
    }
  }
}

proof fn a_key_is_absent(sheets: [Sheet], bucket: Int, chain: [Link], key: Key) {
  claim if covers(sheets, bucket, numbers_of(chain))
      and every link in chain { sheets.get(link.number) is some(sheet) and sheet.lacks(key) } {
    every record: Record { copies(sheets, bucket, item(key, record)) == 0 }
  }
}

// The file with a copy of the page `from` at `to`, to which the page `previous` now leads.
spec fn relinked(sheets: [Sheet], from: Int, to: Int, previous: Int) -> [Sheet] {
  require 0 <= from < sheets.size, 0 <= to < sheets.size, 0 <= previous < sheets.size

  sheets
    .with_item_at(to, sheets[from])
    .with_item_at(previous, Sheet { ..sheets[previous], next: to })
}

proof fn renumbering_a_chain(before: [Sheet], from: Int, to: Int, previous: Int, numbers: [Int]) {
  require 0 < from < before.size, 0 < to < before.size, 0 < previous < before.size

  spec owner = before[from].bucket

  require is_chain(before, owner, numbers), covers(before, owner, numbers)
  require before[to].bucket != owner,
    before[previous].bucket == owner,
    before[previous].next == from

  claim previous != from
  claim is_chained(relinked(before, from, to, previous).with_item_at(from, no_sheet()), owner)

  after = relinked(before, from, to, previous).with_item_at(from, no_sheet())
  if numbers.find(previous) is some(at) {
    prove numbers.get(at + 1) == from
    renumbered = numbers.with_item_at(at + 1, to)
    prove is_chain(after, owner, renumbered)
    prove covers(after, owner, renumbered)
  }
}

proof fn a_chain_starts_at_its_bucket(sheets: [Sheet], bucket: Int) {
  claim if is_chained(sheets, bucket) {
    0 < bucket + 1 < sheets.size and sheets[bucket + 1].bucket == bucket
  }
}

proof fn no_page_leads_to_itself(sheets: [Sheet], number: Int) {
  claim if 0 < number < sheets.size and is_chained(sheets, sheets[number].bucket) {
    sheets[number].next != number
  }
}

proof fn moving_a_page(before: [Sheet], from: Int, to: Int, previous: Int) {
  claim if 0 < from < before.size
      and 0 < to < before.size
      and 0 < previous < before.size
      and is_chained(before, before[from].bucket)
      and before[to].bucket != before[from].bucket
      and before.with_item_at(to, before[from])[previous].bucket == before[from].bucket
      and before.with_item_at(to, before[from])[previous].next == from {
    previous != to and has_moved(before, relinked(before, from, to, previous), from, to)
  } by {
    owner = before[from].bucket
    no_page_leads_to_itself(before, from)
    after = relinked(before, from, to, previous).with_item_at(from, no_sheet())
    prove is_chained(after, owner) by {
      prove every chain: Chain {
        if is_chain(before, owner, chain.numbers) and covers(before, owner, chain.numbers) {
          is_chained(after, owner)
        }
      } by {
        renumbering_a_chain(before, from, to, previous, chain.numbers)
      }
    }

    prove every bucket: Int {
      if bucket != owner and bucket != before[to].bucket and is_chained(before, bucket) {
        is_chained(after, bucket)
      }
    }
  }
}

spec fn empty_sheet(bucket: Int) -> Sheet { Sheet { bucket, next: 0, items: [], is_whole: true } }

proof fn appending_a_bucket(before: [Sheet], buckets: Int) {
  spec after = before + [empty_sheet(buckets)]
  claim if is_laid_out(before, buckets) and buckets > 0 {
    (every bucket in 0..buckets { is_chained(after, bucket) })
      and (before.size != buckets + 1 or is_laid_out(after, buckets + 1))
  } by {
    if before.size == buckets + 1 { is_chained_by(after, buckets, [buckets + 1]) }
  }
}

proof fn making_way_for_a_bucket(before: [Sheet], buckets: Int, moved: [Sheet]) {
  spec place = buckets + 1
  spec appended = before + [empty_sheet(buckets)]
  claim if is_laid_out(before, buckets)
      and 1 < place < before.size
      and has_moved(appended, moved, place, before.size) {
    after = moved.with_item_at(place, empty_sheet(buckets))
    is_laid_out(after, buckets + 1) and every bucket: Int, wanted: Item {
      copies(after, bucket, wanted) == copies(before, bucket, wanted)
    }
  } by {
    vacated = moved.with_item_at(place, no_sheet())
    after = moved.with_item_at(place, empty_sheet(buckets))
    appending_a_bucket(before, buckets)

    // The chains survive the move, and then the new bucket's taking the place that it left.
    prove every bucket in 0..buckets { is_chained(vacated, bucket) }
    prove every bucket in 0..buckets { is_chained(after, bucket) } by {
      a_chain_is_left_alone(vacated, after, bucket)
    }

    is_chained_by(after, buckets, [place])
    prove is_laid_out(after, buckets + 1)
    prove every bucket: Int, wanted: Item {
      copies(after, bucket, wanted) == copies(before, bucket, wanted)
    } by {
      prove copies(after, bucket, wanted) == copies(vacated, bucket, wanted)
      prove copies(appended, bucket, wanted) == copies(before, bucket, wanted)
      cases bucket == buckets
    }
  }
}

spec fn copies_on(chain: [Link], wanted: Item) -> Int {
  chain.sum(link => link.page.sheet().items.count_of(wanted))
}

proof fn counting_these_pages(sheets: [Sheet], bucket: Int, chain: [Link], wanted: Item) {
  require bucket >= 0, is_distinct(numbers_of(chain)), covers(sheets, bucket, numbers_of(chain))
  require every link in chain {
    sheets.get(link.number) == link.page.sheet() and link.page.bucket == bucket
  }

  decreases chain.size

  claim copies(sheets, bucket, wanted) == copies_on(chain, wanted)

  if chain.last() is some(last) {
    rest = chain[..chain.size - 1]
    vacated = sheets.with_item_at(last.number, no_sheet())

    counting_these_pages(vacated, bucket, rest, wanted)
  }
}

proof fn counting_along_a_chain(sheets: [Sheet], bucket: Bucket, chain: [Link]) {
  claim if is_distinct(numbers_of(chain))
      and covers(sheets, bucket, numbers_of(chain))
      and every link in chain {
        sheets.get(link.number) == link.page.sheet() and link.page.bucket == bucket
      } {
    every wanted: Item { copies(sheets, bucket, wanted) == copies_on(chain, wanted) }
  } by {
    prove every wanted: Item { copies(sheets, bucket, wanted) == copies_on(chain, wanted) } by {
      counting_these_pages(sheets, bucket, chain, wanted)
    }
  }
}

// The bucket's first page has been emptied, and `gaps` are its other pages, which no chain leads
// to. Every other bucket has its chain, and the items that it had `before`.
spec fn is_draining(
  before: [Sheet],
  now: [Sheet],
  buckets: Int,
  bucket: Int,
  gaps: [PageNumber],
) -> Bool {
  opaque

  0 <= bucket < buckets
    and now.first() == no_sheet()
    and now.get(bucket + 1) == empty_sheet(bucket)
    and (every number in 1..now.size { 0 <= now[number].bucket < buckets and now[number].is_whole })
    and (every gap in gaps { buckets < gap < now.size and now[gap].bucket == bucket })
    and (every j in 0..gaps.size {
      every i in 0..j { gaps[i] < gaps[j] }
    })
    and (every number in 0..now.size {
      if now[number].bucket == bucket and number != bucket + 1 {
        any gap in gaps { gap == number }
      }
    })
    and (every other in 0..buckets { other == bucket or is_chained(now, other) })
    and every other: Int, wanted: Item {
      other == bucket or copies(now, other, wanted) == copies(before, other, wanted)
    }
}

proof fn starting_to_drain(
  before: [Sheet],
  buckets: Int,
  bucket: Int,
  numbers: [Int],
  gaps: [PageNumber],
) {
  claim if is_laid_out(before, buckets)
      and 0 <= bucket < buckets
      and is_chain(before, bucket, numbers)
      and are_sorted_overflow_pages(gaps, numbers) {
    is_draining(before, before.with_item_at(bucket + 1, empty_sheet(bucket)), buckets, bucket, gaps)
  } by {
    now = before.with_item_at(bucket + 1, empty_sheet(bucket))
    a_chain_covers_its_bucket(before, bucket, numbers)

    prove every gap in gaps { buckets < gap } by { a_chain_starts_at_its_bucket(before, gap - 1) }
    prove every other in 0..buckets { other == bucket or is_chained(now, other) } by {
      a_chain_is_left_alone(before, now, other)
    }
  }
}

proof fn filling_a_gap(
  before: [Sheet],
  now: [Sheet],
  filled: [Sheet],
  buckets: Int,
  bucket: Int,
  gaps: [PageNumber],
) {
  require gaps.size > 0

  spec gap = gaps[gaps.size - 1]
  spec last = now.size - 1

  // The file's last page is the gap itself, or one that can be moved into it.
  claim if is_draining(before, now, buckets, bucket, gaps) and gap != last {
    0 < gap < last and is_chained(now, now[last].bucket) and now[gap].bucket != now[last].bucket
  }

  claim if is_draining(before, now, buckets, bucket, gaps)
      and if gap == last { filled == now } else { has_moved(now, filled, last, gap) } {
    is_draining(before, filled[..last], buckets, bucket, gaps[..gaps.size - 1])
  } by {
    vacated = filled.with_item_at(last, no_sheet())
    after = filled[..last]
    prove every other in 0..buckets { other == bucket or is_chained(after, other) } by {
      a_chain_is_left_alone(if gap == last { now } else { vacated }, after, other)
    }

    prove every other: Int, wanted: Item {
      other == bucket or copies(after, other, wanted) == copies(now, other, wanted)
    }
  }
}

proof fn finishing_a_drain(before: [Sheet], now: [Sheet], buckets: Int, bucket: Int) {
  claim if is_draining(before, now, buckets, bucket, []) {
    is_laid_out(now, buckets) and every other: Int, wanted: Item {
      copies(now, other, wanted) == if other == bucket { 0 } else { copies(before, other, wanted) }
    }
  } by {
    is_chained_by(now, bucket, [bucket + 1])
  }
}
