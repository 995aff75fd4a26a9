table Sample | key: Key {
  short      | :code("1")
  longer     | :code("12")
  padded     | :code("012")
  other      | :code("21")
  namesake   | :unit("12")
  spaced     | :unit("1 2")
}

type Step = put(Sample, Record) | remove(Sample)

test "a page agrees with a Map, and reads back as it was written" (
  steps: List<Step>,
  bucket: Bucket,
  next: PageNumber?,
  number: PageNumber,
  seed: Seed,
) {
  var page = Page.empty(bucket), model = Map<Key, Record>()
  page.next = next
  for step in steps {
    match step {
      :put(sample, record) => if not model.has(sample.key) {
        expect page.add(sample.key, record)
        model[sample.key] = record
      }
      :remove(sample) => expect page.remove(sample.key) == model.swap_remove(sample.key)
    }

    for sample in Sample.all { expect page.get(sample.key) == model.get(sample.key) }
  }

  expect page.records().size == model.size
  for (key, record) in page.records() { expect model.get(key) == record }
  expect Page.decode(page.encode(number, seed), number, seed) == page
}

fn record_of_size(size: Size) -> Record { Record { unit: "u".repeat(size), status: :active } }

test "a page fills to its last byte, and no further" {
  var page = Page.empty(0)
  for i in 0..7 {
    expect page.add(:code("{i}".repeat(255)), record_of_size(255))
  }

  expect not page.add(:code("9".repeat(255)), record_of_size(226))
  expect page.add(:code("9".repeat(255)), record_of_size(225))
  expect page.entries.size == capacity
  expect Page.decode(page.encode(1, seed: 7), 1, seed: 7) == page
}

test "a page is refused if any byte has changed, or if it's in the wrong place" {
  var page = Page.empty(3)
  expect page.add(:code("1234"), record_of_size(2))
  var image = page.encode(4, seed: 7)
  expect Page.decode(image, 5, seed: 7) is none
  expect Page.decode(image[1..], 4, seed: 7) is none
  expect Page.decode(List.filled(page_size, u8(0)), 4, seed: 7) is none
  for at in 0..page_size {
    image[at] ^= 1
    expect Page.decode(image, 4, seed: 7) is none
    image[at] ^= 1
  }
}

test "a page reads back only with its own seed" (page: Page, own: Seed, other: Seed) {
  expect (Page.decode(page.encode(1, own), 1, other) is not none) == (other == own)
}

test "a malformed entry is damage, and not a missing code" {
  entries: List<u8> = each([1, 1], [1, 9, 0, '7', 'A'], [1, 1, 4, '7', 'A'], [1, 0, 0, '7'])
  expect Page { bucket: 0, next: none, entries }.get(:code("7")) fails Damage { .. }
}

test "a header reads back as it was written, unless a byte has changed" (header: Header, at: u16) {
  var image = header.encode()
  expect Header.decode(image) == header
  image[at % page_size] ^= 1
  expect Header.decode(image) is none
}
