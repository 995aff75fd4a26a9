import system { FakeDisk }
import ./pager
import ./records { Status }

with Fs, Disk, FileInfo, FileControl = FakeDisk.new()

// Long codes fill pages quickly, so a few dozen make the file overflow and split.
fn long_code(number: Int) -> Key { :code(number.zero_pad(255)) }
fn long_record(status: Status) -> Record { Record { unit: "u".repeat(255), status } }

fn contents(file: Pager) -> Map<Key, Record> {
  var found = Map<Key, Record>()
  scan(file, (key, record) => { found[key] = record })
  found
}

fn put_and_commit(number: Int, record: Record) {
  var file = pager.open_to_change("yard")
  put(edit file, long_code(number), record)
  file.commit()
}

type Count = Int where 1 <= it <= 24
type UnitSize = Int where 1 <= it <= 255
type Step = put_many(first: u8, Count, UnitSize, Status) | commit | abandon

test "the file agrees with a Map" (hash_key: [u8; 16], steps: List<Step>) {
  pager.create("yard", hash_key)
  var file = pager.open_to_change("yard")
  var model = Map<Key, Record>(), committed = Map<Key, Record>()
  for step in steps {
    match step {
      :put_many(first, count, unit_size, status) => for number in Int(first)..Int(first) + count {
        record = Record { unit: "u".repeat(unit_size), status }
        expect get(file, long_code(number)) == model.get(long_code(number))
        put(edit file, long_code(number), record)
        model[long_code(number)] = record
      }
      :commit => {
        file.commit()
        committed = model
        file = pager.open_to_change("yard")
      }
      :abandon => {
        _ = take file
        model = committed
        file = pager.open_to_change("yard")
      }
    }
  }

  expect contents(file) == model
  for key, record in model { expect get(file, key) == record }
}

test "the file grows one bucket at a time, and stays about three quarters full" {
  pager.create("yard", [u8(7); 16])
  var file = pager.open_to_change("yard")
  for number in 1..=200 {
    put(edit file, long_code(number), long_record(:active))
    expect file.header.buckets == (number * 513).ceil_div(3055)
  }

  expect file.header.pages > file.header.buckets + 1  // Some buckets have overflowed.
  expect contents(file).size == 200
}

test "a code and a unit that are spelled alike keep their own records through splits" {
  pager.create("yard", [u8(7); 16])
  var file = pager.open_to_change("yard")
  for number in 0..50 {
    put(edit file, :unit(number.zero_pad(255)), long_record(:active))
    expect get(file, long_code(number)) is none
    put(edit file, long_code(number), long_record(:revoked))
  }

  expect file.header.buckets > 8 and contents(file).size == 100
  for number in 0..50 {
    expect get(file, :unit(number.zero_pad(255))) == long_record(:active)
    expect get(file, long_code(number)) == long_record(:revoked)
  }
}

test "a lookup reads its bucket's chain and nothing else" {
  pager.create("yard", [u8(7); 16])
  for number in 0..100 { put_and_commit(number, long_record(:active)) }

  file = pager.open_to_read("yard")
  var longest = 0
  for number in 0..120 {
    chain = chains.read(file, bucket_for(file.header, long_code(number)))
    longest = max(longest, chain.size)
    earlier = Disk.read_at.calls.size
    expect (get(file, long_code(number)) is not none) == (number < 100)
    expect Disk.read_at.calls[earlier..].map(call => Int(call.args.at))
      == chain.map(link => link.number * 4096)
  }

  expect longest > 1
}

test "a scan notices a second copy of a record, in any bucket" {
  pager.create("yard", [u8(7); 16])
  for number in 0..8 { put_and_commit(number, long_record(:revoked)) }

  var file = pager.open_to_change("yard")
  chains.add(edit file, each(0, 1), long_code(3), long_record(:active))
  file.count_entry_bytes(513)
  expect contents(file) fails Damage { .. }
}

test "a scan notices a record that has gone missing" {
  pager.create("yard", [u8(7); 16])
  put_and_commit(1, long_record(:active))

  var file = pager.open_to_change("yard")
  _ = chains.remove(edit file, 0, long_code(1))
  expect contents(file) fails Damage { .. }
}

test "a scan notices a page that's on no chain" {
  pager.create("yard", [u8(7); 16])
  var file = pager.open_to_change("yard")
  _ = file.push(pages.Page.empty(0))
  expect contents(file) fails Damage { .. }
}
