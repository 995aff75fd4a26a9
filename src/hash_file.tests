import system { FakeDisk }
import ./helpers { long_code, long_key, long_record }
import ./pager
import ./records { Status }

with Fs, Disk, FileInfo, FileControl = FakeDisk.new()

// The size of an entry that has a head of 3 bytes, the longest code and the longest unit.
const long_entry_bytes = 3 + 255 + 255

// What each bucket may hold on average: 75% of what's left of a page after its head of 22 bytes.
const bytes_per_bucket = (4096 - 22) * 3 / 4

fn contents(file: Pager) -> Map<Key, Record> {
  var found = Map<Key, Record>()
  scan(file, (key, record) => { found[key] = record })
  found
}

fn put_and_commit(number: Int, record: Record) {
  var file = pager.open_to_change("yard")
  put(edit file, long_key(number), record)
  file.commit()
}

type Count = Int where 1 <= it <= 24
type UnitSize = Int where 1 <= it <= 255
type Step = put_many(first: u8, Count, UnitSize, Status) | commit | abandon

test "the file agrees with a Map" (hash_key: [u8; 16], steps: List<Step>) {
  pager.create("yard", hash_key)
  var file = pager.open_to_change("yard")
  var model = Map<Key, Record>(), committed = Map<Key, Record>()
  for step in steps {
    match step {
      :put_many(first, count, unit_size, status) => for number in Int(first)..Int(first) + count {
        record = Record { unit: "u".repeat(unit_size), status }
        expect get(file, long_key(number)) == model.get(long_key(number))
        put(edit file, long_key(number), record)
        model[long_key(number)] = record
      }
      :commit => {
        file.commit()
        committed = model
        file = pager.open_to_change("yard")
      }
      :abandon => {
        _ = take file
        model = committed
        file = pager.open_to_change("yard")
      }
    }
  }

  expect contents(file) == model
  for key, record in model { expect get(file, key) == record }
}

test "the file grows one bucket at a time, and stays about three quarters full" {
  pager.create("yard", [u8(7); 16])
  var file = pager.open_to_change("yard")
  for number in 1..=200 {
    put(edit file, long_key(number), long_record(:active))
    expect file.header.buckets == (number * long_entry_bytes).ceil_div(bytes_per_bucket)
  }

  expect file.header.pages > file.header.buckets + 1  // Some buckets have overflowed.
  expect contents(file).size == 200
}

test "a code and a unit that are spelled alike keep their own records through splits" {
  pager.create("yard", [u8(7); 16])
  var file = pager.open_to_change("yard")
  for number in 0..50 {
    put(edit file, :unit(long_code(number)), long_record(:active))
    expect get(file, long_key(number)) is none
    put(edit file, long_key(number), long_record(:revoked))
  }

  expect file.header.buckets > 8 and contents(file).size == 100
  for number in 0..50 {
    expect get(file, :unit(long_code(number))) == long_record(:active)
    expect get(file, long_key(number)) == long_record(:revoked)
  }
}

test "a lookup reads its bucket's chain and nothing else" {
  pager.create("yard", [u8(7); 16])
  for number in 0..100 { put_and_commit(number, long_record(:active)) }

  file = pager.open_to_read("yard")
  var longest = 0
  for number in 0..120 {
    chain = chains.read(file, bucket_for(file.header, long_key(number)))
    longest = max(longest, chain.size)
    earlier = Disk.read_at.calls.size
    expect (get(file, long_key(number)) is not none) == (number < 100)
    expect Disk.read_at.calls[earlier..].map(call => Int(call.args.at))
      == chain.map(link => link.number * 4096)
  }

  expect longest > 1
}

test "a scan notices a second copy of a record, in any bucket" {
  pager.create("yard", [u8(7); 16])
  for number in 0..8 { put_and_commit(number, long_record(:revoked)) }

  var file = pager.open_to_change("yard")
  chains.add(edit file, each(0, 1), long_key(3), long_record(:active))
  file.count_entry_bytes(long_entry_bytes)
  expect contents(file) fails Damage { .. }
}

test "a scan notices a record that has gone missing" {
  pager.create("yard", [u8(7); 16])
  put_and_commit(1, long_record(:active))

  var file = pager.open_to_change("yard")
  _ = chains.remove(edit file, 0, long_key(1))
  expect contents(file) fails Damage { .. }
}

test "a scan notices a page that's on no chain" {
  pager.create("yard", [u8(7); 16])
  var file = pager.open_to_change("yard")
  _ = file.push(pages.Page.empty(0))
  expect contents(file) fails Damage { .. }
}
