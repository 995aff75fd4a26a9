// The linear hashing file: a map from codes to records, which grows by one bucket at a time.
import siphash
import ./addressing { Bucket }
import ./chains
import ./pager { Pager }
import ./pages { Damage, Header, entry_size }
import ./records { Code, Record }

// A bucket is added whenever the entries would fill more of the buckets' first pages than this.
const max_load_percent = 75

// Each file has its own key, so that nobody can choose codes that pile up in one bucket.
fn bucket_for(header: Header, code: Code) -> Bucket {
  addressing.bucket_of(siphash.siphash(header.hash_key, code), header.buckets)
}

pub fn get(file: Pager, code: Code) -> Record? {
  // It reads one chain, which is that of the code's bucket.
  claim chains.read.calls.size <= 1
  claim before chains.read(_, bucket) { bucket == bucket_for(file.header, code) }
  claim never uses Pager.read except [chains.read]

  chains.get(file, bucket_for(file.header, code), code)
}

// Replaces the code's record, so the file never has two. If this fails, don't commit.
pub fn put(edit file: Pager, code: Code, record: Record) {
  bucket = bucket_for(file.header, code)
  if chains.remove(edit file, bucket, code) is some(replaced) {
    file.count_entry_bytes(-entry_size(code, replaced))
  }

  chains.add(edit file, bucket, code, record)
  file.count_entry_bytes(entry_size(code, record))

  // One split is enough, since a bucket adds more room than any entry takes.
  if is_overloaded(file.header) { split(edit file) }
}

fn is_overloaded(header: Header) -> Bool {
  header.entry_bytes > header.buckets * (pages.capacity * max_load_percent / 100)
}

// Splits the bucket whose turn it is, which needn't be the one that just grew.
fn split(edit file: Pager) {
  drained = chains.drain(edit file, addressing.next_to_split(file.header.buckets))
  chains.add_bucket(edit file)
  for (code, record) in drained {
    chains.add(edit file, bucket_for(file.header, code), code, record)
  }
}

// Passes every record to `visit`, in no particular order. Fails unless each code is in the file
// once, where a lookup would find it, and the header's totals are right.
pub fn scan(file: Pager, visit: fn(Code, Record)) {
  var pages_in_use = 1, entry_bytes = 0
  for bucket in 0..file.header.buckets {
    var seen = Set<Code>()
    for link in chains.read(file, bucket) {
      pages_in_use += 1
      for (code, record) in link.page.records() {
        if bucket_for(file.header, code) != bucket or seen.has(code) {
          fail Damage { problem: "page {link.number} has a stray copy of a record" }
        }

        seen.add(code)
        entry_bytes += entry_size(code, record)
        visit(code, record)
      }
    }
  }

  if pages_in_use != file.header.pages or entry_bytes != file.header.entry_bytes {
    fail Damage { problem: "the buckets don't add up to the header's totals" }
  }
}
