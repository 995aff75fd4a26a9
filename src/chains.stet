// Buckets and their chains of overflow pages.
//
// The file has no gaps: the header, then each bucket's first page in order, then the overflow
// pages. So a bucket is found without a directory, and no free page keeps an old record. In return,
// an overflow page has to move when a new bucket needs its place, or when a page before it is
// freed.
part proofs/chains

import ./addressing { Bucket }
import ./pager { Pager, reads_agree }
import ./pages { Damage, Item, Page, PageNumber, Sheet, as_items, item, no_sheet }
import ./records { Key, Record }

pub data Link { number: PageNumber, page: Page }

fn first_page(bucket: Bucket) -> PageNumber { bucket + 1 }

// Following the links from the bucket's first page leads through just these pages.
spec fn is_chain(sheets: [Sheet], bucket: Int, numbers: [Int]) -> Bool {
  numbers.first() == bucket + 1
    and (every at, number in numbers {
      0 < number < sheets.size
        and sheets[number].bucket == bucket
        and sheets[number].next == (numbers.get(at + 1) else 0)
    })
    and is_distinct(numbers)
}

spec fn is_distinct(numbers: [Int]) -> Bool {
  every j in 0..numbers.size {
    every i in 0..j { numbers[i] != numbers[j] }
  }
}

// The bucket has no page but these.
spec fn covers(sheets: [Sheet], bucket: Int, numbers: [Int]) -> Bool {
  every number in 0..sheets.size {
    if sheets[number].bucket == bucket { numbers.has(number) }
  }
}

spec data Chain { numbers: [Int] }

// Every page of the bucket is on its chain.
spec fn is_chained(sheets: [Sheet], bucket: Int) -> Bool {
  opaque

  any chain: Chain {
    is_chain(sheets, bucket, chain.numbers) and covers(sheets, bucket, chain.numbers)
  }
}

// Each page after the header is on the chain of one of the buckets, and has only whole entries.
pub spec fn is_laid_out(sheets: [Sheet], buckets: Int) -> Bool {
  sheets.first() == no_sheet()
    and (every number in 1..sheets.size {
      0 <= sheets[number].bucket < buckets and sheets[number].is_whole
    })
    and every bucket in 0..buckets { is_chained(sheets, bucket) }
}

// How often a bucket's pages hold this item. It looks at all of the file, and follows no links.
pub spec fn copies(sheets: [Sheet], bucket: Int, wanted: Item) -> Int {
  claim result >= 0
  claim (result > 0) == any sheet in sheets { sheet.bucket == bucket and sheet.items.has(wanted) }

  sheets.sum(sheet => if sheet.bucket == bucket { sheet.items.count_of(wanted) } else { 0 })
}

spec fn numbers_of(chain: [Link]) -> [Int] { chain.map(link => link.number) }

// Returns the bucket's first page, and then its overflow pages.
pub fn read(file: Pager, bucket: Bucket) -> List<Link> {
  claim if succeeds {
    result.size > 0 and every link in result { link.page.bucket == bucket }
  }

  // It reads no page but those that it returns.
  claim if succeeds { Pager.read.calls.size == result.size }

  spec sheets = file.sheets()
  claim if succeeds and reads_agree(file.stored) {
    is_chain(sheets, bucket, numbers_of(result))
      and (every link in result { link.page.sheet() == sheets[link.number] })
  }

  claim if succeeds and reads_agree(file.stored) and is_chained(sheets, bucket) {
    covers(sheets, bucket, numbers_of(result))
  }

  var chain = List<Link>(), number = first_page(bucket)
  loop {
    // The chain has each page that's been read, and `number` is where the last of them leads.
    invariant Pager.read.calls.size == chain.size
    invariant every link in chain { link.page.bucket == bucket and link.number < sheets.size }
    invariant (chain.first()?.number else number) == bucket + 1
    invariant every at, link in chain { link.page.next == (chain.get(at + 1)?.number else number) }
    invariant is_distinct(numbers_of(chain))
    invariant if reads_agree(file.stored) {
      every link in chain { link.page.sheet() == sheets[link.number] }
    }

    page = file.read(number)
    if page.bucket != bucket or chain.any(link => link.number == number) { fail broken(bucket) }
    next = page.next
    chain.push(Link { number, page })
    proof a_chain_covers_its_bucket(sheets, bucket, numbers_of(chain))
    number = next else return chain
  }
}

fn broken(bucket: Bucket) -> Damage { Damage { problem: "bucket {bucket}'s chain is broken" } }

pub fn get(file: Pager, bucket: Bucket, key: Key) -> Record? {
  spec sheets = file.sheets()
  claim if succeeds and reads_agree(file.stored) and is_chained(sheets, bucket) {
    if result is some(record) {
      copies(sheets, bucket, item(key, record)) > 0
    } else {
      every record: Record { copies(sheets, bucket, item(key, record)) == 0 }
    }
  }

  chain = read(file, bucket)
  for link in chain {
    if link.page.get(key) is some(record) { return record }
  }

  proof a_key_is_absent(sheets, bucket, chain, key)
  none
}

// Returns all of the bucket's records.
pub fn records_of(file: Pager, bucket: Bucket) -> List<(Key, Record)> {
  spec sheets = file.sheets()
  claim if succeeds and reads_agree(file.stored) and is_chained(sheets, bucket) {
    every wanted: Item {
      as_items(result).count_of(wanted) == copies(sheets, bucket, wanted)
    }
  }

  chain = read(file, bucket)
  proof counting_along_a_chain(sheets, bucket, chain)
  records_in(chain)
}

// The only difference is that the bucket has one more copy of this item.
pub spec fn has_one_more(more: [Sheet], fewer: [Sheet], bucket: Int, added: Item) -> Bool {
  every other: Int, wanted: Item {
    copies(more, other, wanted)
      == copies(fewer, other, wanted) + if other == bucket and wanted == added { 1 } else { 0 }
  }
}

// Returns the record that was removed, if there was one.
pub fn remove(edit file: Pager, bucket: Bucket, key: Key) -> Record? {
  spec before = old file.sheets()
  spec buckets = old file.header.buckets
  spec was_sound = is_laid_out(before, buckets) and bucket < buckets
  claim if succeeds and was_sound and reads_agree(old file.stored) {
    is_laid_out(file.sheets(), buckets)
      and if result is some(record) {
        has_one_more(before, file.sheets(), bucket, item(key, record))
      } else {
        file.sheets() == before
          and every record: Record { copies(before, bucket, item(key, record)) == 0 }
      }
  }

  var chain = read(file, bucket)
  spec found = chain
  for at, edit link in chain {
    invariant chain == found
    invariant every earlier in found[..at] { earlier.page.sheet().lacks(key) }

    if link.page.remove(key) is some(record) {
      proof rewriting_a_page(before, buckets, link.number, link.page.sheet())
      file.write(link.number, link.page)
      return record
    }
  }

  proof a_key_is_absent(before, bucket, found, key)
  none
}

// Adds a key that isn't in the bucket, to the first page that has room or else to a new one.
pub fn add(edit file: Pager, bucket: Bucket, key: Key, record: Record) {
  spec before = old file.sheets()
  spec buckets = old file.header.buckets
  spec was_sound = is_laid_out(before, buckets) and bucket < buckets
  claim if succeeds and was_sound and reads_agree(old file.stored) {
    is_laid_out(file.sheets(), buckets)
      and has_one_more(file.sheets(), before, bucket, item(key, record))
  }

  var chain = read(file, bucket)
  spec found = chain
  for edit link in chain {
    invariant chain == found

    if link.page.add(key, record) {
      proof rewriting_a_page(before, buckets, link.number, link.page.sheet())
      return file.write(link.number, link.page)
    }
  }

  var overflow = Page.empty(bucket)
  if not overflow.add(key, record) { panic("any record fits in an empty page") }
  proof extending_a_chain(before, buckets, bucket, numbers_of(chain), overflow.sheet())
  edit last = chain[chain.size - 1]
  last.page.next = file.push(overflow)
  file.write(last.number, last.page)
}

// Empties the bucket, frees its overflow pages, and returns the records that it had.
pub fn drain(edit file: Pager, bucket: Bucket) -> List<(Key, Record)> {
  spec before = old file.sheets()
  spec buckets = old file.header.buckets
  spec was_sound = is_laid_out(before, buckets) and bucket < buckets
  claim if succeeds and was_sound and reads_agree(old file.stored) {
    is_laid_out(file.sheets(), buckets)
      and (every wanted: Item {
        as_items(result).count_of(wanted) == copies(before, bucket, wanted)
      })
      and every other: Int, wanted: Item {
        copies(file.sheets(), other, wanted)
          == if other == bucket { 0 } else { copies(before, other, wanted) }
      }
  }

  chain = read(file, bucket)
  file.write(first_page(bucket), Page.empty(bucket))

  // The file's last page fills each gap. Going from the highest down, that's never a freed one.
  gaps = sorted_overflow_pages(chain)
  proof starting_to_drain(before, buckets, bucket, numbers_of(chain), gaps)
  for left, gap in reverse gaps {
    invariant if was_sound and reads_agree(file.stored) {
      is_draining(before, file.sheets(), buckets, bucket, gaps[..left])
    }

    spec unfilled = file.sheets()
    last = file.header.pages - 1
    if gap != last { move_page(edit file, last, gap) }
    proof filling_a_gap(before, unfilled, file.sheets(), buckets, bucket, gaps[..=left])
    file.pop()
  }

  proof finishing_a_drain(before, file.sheets(), buckets, bucket)
  proof counting_along_a_chain(before, bucket, chain)
  records_in(chain)
}

spec fn are_sorted_overflow_pages(gaps: [PageNumber], numbers: [Int]) -> Bool {
  opaque

  (every gap in gaps {
    any at in 1..numbers.size { numbers[at] == gap }
  })
    and (every at in 1..numbers.size {
      any gap in gaps { gap == numbers[at] }
    })
    and every j in 0..gaps.size {
      every i in 0..j { gaps[i] < gaps[j] }
    }
}

fn sorted_overflow_pages(chain: [Link]) -> List<PageNumber> {
  claim if is_distinct(numbers_of(chain)) { are_sorted_overflow_pages(result, numbers_of(chain)) }

  chain[1..].map(link => link.number).sorted()
}

fn records_in(chain: [Link]) -> List<(Key, Record)> {
  claim if succeeds {
    every wanted: Item {
      as_items(result).count_of(wanted) == copies_on(chain, wanted)
    }
  }

  var found = List<(Key, Record)>()
  for link in chain { found.append(link.page.records()) }
  found
}

// Adds an empty bucket after the last one.
pub fn add_bucket(edit file: Pager) {
  spec before = old file.sheets()
  spec buckets = old file.header.buckets
  claim if succeeds { file.header.buckets == buckets + 1 }
  claim if succeeds and is_laid_out(before, buckets) and reads_agree(old file.stored) {
    is_laid_out(file.sheets(), buckets + 1) and every bucket: Int, wanted: Item {
      copies(file.sheets(), bucket, wanted) == copies(before, bucket, wanted)
    }
  }

  bucket = file.header.buckets
  place = first_page(bucket)
  last = file.push(Page.empty(bucket))
  proof appending_a_bucket(before, buckets)
  if place != last {
    move_page(edit file, place, last)
    proof making_way_for_a_bucket(before, buckets, file.sheets())
    file.write(place, Page.empty(bucket))
  }

  file.count_new_bucket()
}

// `after` has a copy of the page `from` in place of `to`. Leaving aside the original, and the
// bucket that `to` belonged to, every bucket still has its chain and its items.
spec fn has_moved(before: [Sheet], after: [Sheet], from: Int, to: Int) -> Bool {
  0 < from < before.size
    and 0 < to < before.size
    and after.size == before.size
    and (every number, sheet in after {
      source = before[if number == to { from } else { number }]
      sheet
        == if source.bucket == before[from].bucket {
          Sheet { ..source, next: sheet.next }
        } else {
          source
        }
    })
    and every bucket: Int {
      if bucket != before[to].bucket {
        (not is_chained(before, bucket) or is_chained(after.with_item_at(from, no_sheet()), bucket))
          and every wanted: Item {
            copies(after.with_item_at(from, no_sheet()), bucket, wanted)
              == copies(before, bucket, wanted)
          }
      }
    }
}

// Copies the overflow page `from` over `to`, and makes its chain lead to the copy instead.
fn move_page(edit file: Pager, from: PageNumber, to: PageNumber) {
  spec before = old file.sheets()
  claim if succeeds { from < before.size and to < before.size }
  claim if succeeds
      and reads_agree(old file.stored)
      and is_chained(before, before[from].bucket)
      and before[to].bucket != before[from].bucket {
    has_moved(before, file.sheets(), from, to)
  }

  page = file.read(from)
  bucket = page.bucket
  file.write(to, page)
  var chain = read(file, bucket)
  edit previous = chain.first_where(link => link.page.next == from) else fail broken(bucket)
  proof moving_a_page(before, from, to, previous.number)
  previous.page.next = to
  file.write(previous.number, previous.page)
}
