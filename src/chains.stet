// Buckets and their chains of overflow pages.
//
// The file has no gaps: the header, then each bucket's first page in order, then the overflow
// pages. So a bucket is found without a directory, and no free page keeps an old record. In return,
// an overflow page has to move when a new bucket needs its place, or when a page before it is
// freed.
import ./addressing { Bucket }
import ./pager { Pager }
import ./pages { Damage, Page, PageNumber }
import ./records { Code, Record }

pub data Link { number: PageNumber, page: Page }

fn first_page(bucket: Bucket) -> PageNumber { bucket + 1 }

// Returns the bucket's first page, and then its overflow pages.
pub fn read(file: Pager, bucket: Bucket) -> List<Link> {
  claim if succeeds {
    result.size > 0 and every link in result { link.page.bucket == bucket }
  }

  var chain = List<Link>(), number = first_page(bucket)
  loop {
    page = file.read(number)
    if page.bucket != bucket or chain.any(link => link.number == number) { fail broken(bucket) }
    next = page.next
    chain.push(Link { number, page })
    number = next else return chain
  }
}

fn broken(bucket: Bucket) -> Damage { Damage { problem: "bucket {bucket}'s chain is broken" } }

pub fn get(file: Pager, bucket: Bucket, code: Code) -> Record? {
  for link in read(file, bucket) {
    if link.page.get(code) is some(record) { return record }
  }

  none
}

// Returns the record that was removed, if there was one.
pub fn remove(edit file: Pager, bucket: Bucket, code: Code) -> Record? {
  var chain = read(file, bucket)
  for edit link in chain {
    if link.page.remove(code) is some(record) {
      file.write(link.number, link.page)
      return record
    }
  }

  none
}

// Adds a code that isn't in the bucket, to the first page that has room or else to a new one.
pub fn add(edit file: Pager, bucket: Bucket, code: Code, record: Record) {
  var chain = read(file, bucket)
  for edit link in chain {
    if link.page.add(code, record) { return file.write(link.number, link.page) }
  }

  var overflow = Page.empty(bucket)
  if not overflow.add(code, record) { panic("any record fits in an empty page") }
  edit last = chain[chain.size - 1]
  last.page.next = file.push(overflow)
  file.write(last.number, last.page)
}

// Empties the bucket, frees its overflow pages, and returns the records that it had.
pub fn drain(edit file: Pager, bucket: Bucket) -> List<(Code, Record)> {
  chain = read(file, bucket)
  file.write(first_page(bucket), Page.empty(bucket))

  // The file's last page fills each gap. Going from the highest down, that's never a freed one.
  for gap in reverse chain[1..].map(link => link.number).sorted() {
    last = file.header.pages - 1
    if gap != last {
      file.write(gap, file.read(last))
      relink(edit file, last, gap)
    }

    file.pop()
  }

  chain.flat_map(link => link.page.records())
}

// Adds an empty bucket after the last one.
pub fn add_bucket(edit file: Pager) {
  bucket = file.header.buckets
  place = first_page(bucket)
  if place == file.header.pages {
    _ = file.push(Page.empty(bucket))
  } else {
    moved_to = file.push(file.read(place))
    relink(edit file, place, moved_to)
    file.write(place, Page.empty(bucket))
  }

  file.count_new_bucket()
}

// Makes the chain that leads to the overflow page `original` lead to its copy instead.
fn relink(edit file: Pager, original: PageNumber, copied_to: PageNumber) {
  bucket = file.read(original).bucket
  var chain = read(file, bucket)
  edit previous = chain.first_where(link => link.page.next == original) else fail broken(bucket)
  previous.page.next = copied_to
  file.write(previous.number, previous.page)
}
