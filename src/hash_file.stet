// The linear hashing file: a map from keys to records, which grows by one bucket at a time.
import siphash
import ./addressing { Bucket }
import ./chains { copies, is_laid_out }
import ./pager { Pager, reads_agree }
import ./pages { Damage, Header, Sheet, as_items, entry_size, item, no_sheet }
import ./records { Key, Record }

// A bucket is added whenever the entries would fill more of the buckets' first pages than this.
const max_load_percent = 75

// Each file has its own hash key, so that nobody can choose codes that pile up in one bucket.
pub fn bucket_for(header: Header, key: Key) -> Bucket {
  addressing.bucket_of(siphash.siphash(header.hash_key, key.name()), header.buckets)
}

// Whether the key's bucket has this record for it.
pub spec fn holds(file: Pager, key: Key, record: Record) -> Bool {
  copies(file.sheets(), bucket_for(file.header, key), item(key, record)) > 0
}

// Every page is on its bucket's chain. A key has at most one record, and the whole file has just
// one copy of that, which is in the key's bucket.
pub spec fn is_sound(file: Pager) -> Bool {
  is_laid_out(file.sheets(), file.header.buckets)
    and (every bucket: Int, key: Key, record: Record {
      copies(file.sheets(), bucket, item(key, record))
        <= if bucket == bucket_for(file.header, key) { 1 } else { 0 }
    })
    and every key: Key, one: Record, other: Record {
      if holds(file, key, one) and holds(file, key, other) { one == other }
    }
}

// The key has this record and no other, or has none at all.
pub spec fn has_record(file: Pager, key: Key, found: Record?) -> Bool {
  every record: Record { holds(file, key, record) == (found == record) }
}

pub proof fn a_key_has_one_record_or_none(file: Pager, key: Key) {
  claim if is_sound(file) {
    any found: Record? { has_record(file, key, found) }
  }

  prove if is_sound(file) {
    every record: Record {
      if holds(file, key, record) { has_record(file, key, record) }
    }
  }

  prove has_record(file, key, none) or any record: Record { holds(file, key, record) }
}

// A file as `pager.create` makes it, with one empty bucket, is sound and has no records.
pub proof fn a_new_file_is_sound(file: Pager) {
  require file.header.buckets == 1
  require file.sheets() == [no_sheet(), Sheet { bucket: 0, next: 0, items: [], is_whole: true }]

  claim is_sound(file) and every key: Key { has_record(file, key, none) }

  chains.is_chained_by(file.sheets(), 0, [1])
}

pub fn get(file: Pager, key: Key) -> Record? {
  claim if succeeds and is_sound(file) and reads_agree(file.stored) {
    has_record(file, key, result)
  }

  // It reads one chain, which is that of the key's bucket.
  claim chains.read.calls.size <= 1
  claim before chains.read(_, bucket) { bucket == bucket_for(file.header, key) }
  claim never uses Pager.read except [chains.read]

  chains.get(file, bucket_for(file.header, key), key)
}

// Replaces the key's record, so the file never has two. If this fails, don't commit.
pub fn put(edit file: Pager, key: Key, record: Record) {
  // The key now has just this record, and every other key has just what it had.
  claim if succeeds and is_sound(old file) and reads_agree(old file.stored) {
    is_sound(file) and every other: Key, found: Record {
      holds(file, other, found)
        == if other == key { found == record } else { holds(old file, other, found) }
    }
  }

  bucket = bucket_for(file.header, key)
  if chains.remove(edit file, bucket, key) is some(replaced) {
    file.count_entry_bytes(-entry_size(key, replaced))
  }

  chains.add(edit file, bucket, key, record)
  file.count_entry_bytes(entry_size(key, record))
  if key is :unit(_) { file.note_unit_key() }

  prove if is_sound(old file) and reads_agree(file.stored) {
    every anywhere: Int, other: Key, found: Record {
      copies(file.sheets(), anywhere, item(other, found))
        == if other != key {
          copies((old file).sheets(), anywhere, item(other, found))
        } else if anywhere == bucket and found == record {
          1
        } else {
          0
        }
    }
  }

  prove if is_sound(old file) and reads_agree(file.stored) { is_sound(file) }

  // One split is enough, since a bucket adds more room than any entry takes.
  if is_overloaded(file.header) { split(edit file) }
}

fn is_overloaded(header: Header) -> Bool {
  header.entry_bytes > header.buckets * (pages.capacity * max_load_percent / 100)
}

// Splits the bucket whose turn it is, which needn't be the one that just grew.
fn split(edit file: Pager) {
  claim if succeeds { file.header.buckets == old file.header.buckets + 1 }

  // It loses no record, and leaves no second copy of one behind.
  claim if succeeds and is_sound(old file) and reads_agree(old file.stored) {
    is_sound(file) and every key: Key, record: Record {
      holds(file, key, record) == holds(old file, key, record)
    }
  }

  spec before = file
  drained = chains.drain(edit file, addressing.next_to_split(file.header.buckets))
  chains.add_bucket(edit file)
  prove every key: Key {
    bucket_for(file.header, key) == bucket_for(before.header, key)
      or bucket_for(before.header, key) == addressing.next_to_split(before.header.buckets)
  } by {
    addressing.a_split_moves_only_its_own_codes(
      siphash.siphash(before.header.hash_key, key.name()),
      before.header.buckets,
    )
  }

  for at, (key, record) in drained {
    invariant if is_sound(before) and reads_agree(file.stored) {
      is_laid_out(file.sheets(), file.header.buckets)
        and every bucket: Int, other: Key, found: Record {
          copies(file.sheets(), bucket, item(other, found))
            == if bucket == bucket_for(file.header, other) {
              copies(before.sheets(), bucket_for(before.header, other), item(other, found))
                - as_items(drained[at..]).count_of(item(other, found))
            } else {
              0
            }
        }
    }

    chains.add(edit file, bucket_for(file.header, key), key, record)
  }
}

// Returns the records of all the keys that belong in this bucket.
pub fn records_in(file: Pager, bucket: Bucket) -> List<(Key, Record)> {
  claim if succeeds and is_sound(file) and reads_agree(file.stored) {
    every key: Key, record: Record {
      if holds(file, key, record) and bucket_for(file.header, key) == bucket {
        as_items(result).count_of(item(key, record)) > 0
      }
    }
  }

  chains.records_of(file, bucket)
}

// Passes every record to `visit`, in no particular order. Fails unless each key is in the file
// once, where a lookup would find it, and the header's totals are right.
pub fn scan(file: Pager, visit: fn(Key, Record)) {
  var pages_in_use = 1, entry_bytes = 0
  for bucket in 0..file.header.buckets {
    var seen = Set<Key>()
    for link in chains.read(file, bucket) {
      pages_in_use += 1
      for (key, record) in link.page.records() {
        if bucket_for(file.header, key) != bucket or seen.has(key) {
          fail Damage { problem: "page {link.number} has a stray copy of a record" }
        }

        seen.add(key)
        entry_bytes += entry_size(key, record)
        visit(key, record)
      }
    }
  }

  if pages_in_use != file.header.pages or entry_bytes != file.header.entry_bytes {
    fail Damage { problem: "the buckets don't add up to the header's totals" }
  }
}
