import system { FakeDisk }
import ./helpers { long_key, long_record }
import ./pager

with Fs, Disk, FileInfo, FileControl = FakeDisk.new()

fn new_file() -> Pager {
  pager.create("yard", [u8(7); 16])
  pager.open_to_change("yard")
}

fn page_numbers(file: Pager, bucket: Bucket) -> List<Int> {
  read(file, bucket).map(link => Int(link.number))
}

test "overflow pages make way for a new bucket, and fill the gaps that a drained one leaves" {
  var file = new_file()
  for i in 0..15 { add(edit file, 0, long_key(i), long_record()) }
  expect page_numbers(file, 0) == [1, 2, 3]

  add_bucket(edit file)
  for i in 15..23 { add(edit file, 1, long_key(i), long_record()) }
  expect page_numbers(file, 0) == [1, 4, 3] and page_numbers(file, 1) == [2, 5]

  expect drain(edit file, 0).size == 15
  expect page_numbers(file, 0) == [1] and page_numbers(file, 1) == [2, 3]
  expect file.header.pages == 4
}

test "a chain that loops, or leads into another bucket or out of the file, is damage" {
  var file = new_file(), page = Page.empty(0)
  add_bucket(edit file)
  page.next = each(1, 2, 3)
  file.write(1, page)
  expect get(file, 0, :code("1234")) fails Damage { .. }
}

type Count = Int where 0 <= it <= 16
type Step = add_many(bucket: u8, Count) | remove_oldest(bucket: u8) | drain(bucket: u8) | add_bucket

test "chains agree with a list of codes for each bucket" (steps: List<Step>) {
  var file = new_file(), model: List<List<Key>> = [[]], added = 0
  for step in steps {
    match step {
      :add_many(n, count) => for _ in 0..count {
        added += 1
        add(edit file, n % model.size, long_key(added), long_record())
        model[n % model.size].push(long_key(added))
      }
      :remove_oldest(n) => if not model[n % model.size].is_empty() {
        code = model[n % model.size].remove(0)
        expect remove(edit file, n % model.size, code) == long_record()
        expect get(file, n % model.size, code) is none
      }
      :drain(n) => {
        expect drain(edit file, n % model.size).map(((key, _)) => key).sorted_by(key => key.name())
          == model[n % model.size]
        model[n % model.size].clear()
      }
      :add_bucket => {
        add_bucket(edit file)
        model.push([])
      }
    }
  }

  file.commit()
  saved = pager.open_to_read("yard")
  var pages_in_use = 1
  for bucket, codes in model {
    chain = read(saved, bucket)
    pages_in_use += chain.size
    expect chain.sum(link => link.page.records().size) == codes.size
    for code in codes { expect get(saved, bucket, code) == long_record() }
  }

  expect Fs.files.get("yard/codes")?.size == pages_in_use * 4096
}
