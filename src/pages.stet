// The layout of the hash file's pages. Numbers are little-endian, and unused bytes are zero.
//
//   the header:      checksum (4), signature (12), hash key (16), stamp (8), buckets (8),
//                    pages (8), size of all the entries (8)
//   a bucket's page: checksum (4), bucket (8), next page or 0 (8), size of the entries (2), entries
//   an entry:        size of the key (1), size of the unit (1), status (1), key, unit
//
// An entry's key is a code, unless 128 has been added to its status. Then it's a unit. formats.stet
// lists the signatures.
must not panic

part proofs/pages

import bytes { Bytes }
import crc
import ./addressing { Bucket, BucketCount, max_buckets }
import ./formats { Version }
import ./records { Code, Key, Record, Status, Unit }

pub const page_size = 4096
pub const max_pages = max_buckets

const checksum_size = 4
const entries_at = 22
const entry_head_size = 3
const unit_key_mark = 128

// The room for entries in one page.
pub const capacity = page_size - entries_at

// The number of a page that holds entries. Page 0 is the file's header.
pub type PageNumber = Int where 1 <= it < max_pages
pub type PageCount = Int where 2 <= it <= max_pages

// What a page's checksum starts from, which tells one yard's pages from another's.
pub type Seed = u32

// What's on the disk isn't what this program wrote.
pub data Damage { problem: Text }

// One page of a bucket's chain. The entries stay encoded, so a lookup decodes only the one it
// wants.
pub type Page { pub bucket: Bucket, pub next: PageNumber?, entries: List<u8> }
  where entries.size <= capacity

pub Page is Bytes

// A key and its record, as claims see them in a page.
pub spec data Item { is_unit: Bool, name: [u8], unit: [u8], status: Int }

pub spec fn item(key: Key, record: Record) -> Item {
  Item {
    is_unit: key is :unit(_),
    name: key.name(),
    unit: record.unit.bytes,
    status: Int(record.status),
  }
}

spec fn Item.has_key(self, key: Key) -> Bool {
  @is_unit == (key is :unit(_)) and @name == key.name()
}

// The size of the entry that these bytes begin with, or none if they don't hold all of one.
spec fn first_size(entries: [u8]) -> Int? {
  if entries.size < 3 or entries.size < 3 + entries[0] + entries[1] { return none }
  3 + entries[0] + entries[1]
}

spec fn items_in(entries: [u8]) -> [Item] {
  decreases entries.size

  end = first_size(entries) else return []
  unit_at = 3 + entries[0]
  first = Item {
    is_unit: entries[2] >= 128,
    name: entries[3..unit_at],
    unit: entries[unit_at..end],
    status: entries[2] % 128,
  }

  [first] + items_in(entries[end..])
}

// Whether the bytes end where an entry does.
spec fn is_whole(entries: [u8]) -> Bool {
  decreases entries.size

  end = first_size(entries) else return entries.is_empty()
  is_whole(entries[end..])
}

// A page as claims see it. `next` is 0 at the end of a chain.
pub spec data Sheet { bucket: Int, next: Int, items: [Item], is_whole: Bool }

// Stands for a place in the file that no bucket has, such as the header's.
pub spec fn no_sheet() -> Sheet { Sheet { bucket: -1, next: 0, items: [], is_whole: true } }

pub spec fn Page.sheet(self) -> Sheet {
  Sheet {
    bucket: @bucket,
    next: @next else 0,
    items: items_in(@entries),
    is_whole: is_whole(@entries),
  }
}

pub spec fn Sheet.lacks(self, key: Key) -> Bool {
  every other in @items { not other.has_key(key) }
}

pub fn Page.empty(bucket: Bucket) -> Page {
  claim result.sheet() == Sheet { bucket, next: 0, items: [], is_whole: true }

  Page { bucket, next: none, entries: [] }
}

pub fn entry_size(key: Key, record: Record) -> Size {
  entry_head_size + key.name().size + record.unit.size
}

pub fn Page.entry_bytes(self) -> Size { @entries.size }

pub fn Page.get(self, key: Key) -> Record? {
  claim if succeeds {
    if result is some(record) { @sheet().items.has(item(key, record)) } else { @sheet().lacks(key) }
  }

  entry = try @find(key)
  entry.record()
}

// Returns false if there's no room. The caller makes sure that the key isn't in the chain already.
pub fn Page.add(edit self, key: Key, record: Record) -> Bool {
  spec before = old @sheet()
  claim if not result { self == old self }
  claim if result and before.is_whole {
    @sheet() == Sheet { ..before, items: before.items + [item(key, record)] }
  }

  if @entries.size + entry_size(key, record) > capacity { return false }
  head: [u8; 3] = [u8(key.name().size), u8(record.unit.size), status_byte(key, record)]
  proof adding_an_entry(@entries, key, record)
  @entries = concat([@entries, head, key.name(), record.unit])
  true
}

fn status_byte(key: Key, record: Record) -> u8 {
  u8(Int(record.status) + if key is :unit(_) { unit_key_mark } else { 0 })
}

// Returns the record that was removed, if the key is in this page.
pub fn Page.remove(edit self, key: Key) -> Record? {
  spec before = old @sheet()
  claim if succeeds and result is none { self == old self and before.lacks(key) }
  claim if succeeds and result is some(record) {
    @sheet() == Sheet { ..before, items: @sheet().items }
      and is_permutation(@sheet().items + [item(key, record)], before.items)
  }

  entry = try @find(key)
  record = entry.record()
  proof removing_an_entry(@entries, entry.start, entry.end)
  @entries.remove_range(entry.start, entry.end)
  record
}

pub spec fn as_items(found: [(Key, Record)]) -> [Item] {
  found.map(((key, record)) => item(key, record))
}

pub fn Page.records(self) -> List<(Key, Record)> {
  claim if succeeds { as_items(result) == @sheet().items }

  var found = List<(Key, Record)>(), at = 0
  while at < @entries.size {
    invariant as_items(found) + items_in(@entries[at..]) == items_in(@entries)

    entry = entry_at(@entries, at)
    found.push((entry.key(), entry.record()))
    at = entry.end
  }

  found
}

// An entry as it lies in a page, from `start` up to `end`.
type Entry { start: Size, end: Size, is_unit: Bool, name: [u8], unit: [u8], status: u8 }

spec fn Entry.item(self) -> Item {
  Item { is_unit: @is_unit, name: @name, unit: @unit, status: @status }
}

fn Page.find(self, key: Key) -> Entry? {
  claim if succeeds and result is some(entry) {
    entry.item().has_key(key) and entry.start <= entry.end <= @entries.size
  }

  claim if succeeds and result is some(entry) {
    is_whole(@entries[..entry.start])
      and first_size(@entries[entry.start..]) == entry.end - entry.start
      and items_in(@entries[entry.start..entry.end]) == [entry.item()]
      and items_in(@entries).has(entry.item())
  }

  claim if succeeds and result is none { @sheet().lacks(key) }

  (name, is_unit) = (key.name(), key is :unit(_))
  var at = 0
  while at < @entries.size {
    // The search has passed whole entries, and none of them has the key.
    invariant 0 <= at <= @entries.size and is_whole(@entries[..at])
    invariant every other in items_in(@entries[..at]) { not other.has_key(key) }

    entry = entry_at(@entries, at)
    proof passing_an_entry(@entries, at, entry.end)
    if entry.name == name and entry.is_unit == is_unit { return entry }
    at = entry.end
  }

  none
}

inline fn entry_at(entries: [u8], start: Size) -> Entry {
  name_at = start + entry_head_size
  if name_at > entries.size { fail malformed() }
  unit_at = name_at + entries[start]
  end = unit_at + entries[start + 1]
  if end > entries.size { fail malformed() }
  Entry {
    start,
    end,
    is_unit: entries[start + 2] >= unit_key_mark,
    name: entries[name_at..unit_at],
    unit: entries[unit_at..end],
    status: entries[start + 2] % unit_key_mark,
  }
}

fn Entry.key(self) -> Key {
  claim if succeeds { @item().has_key(result) }

  name = @name.utf8() else fail malformed()
  if @is_unit { return :unit(Unit.of(name) else fail malformed()) }
  :code(Code.of(name) else fail malformed())
}

fn Entry.record(self) -> Record {
  claim if succeeds { result.unit.bytes == @unit and Int(result.status) == @status }

  Record {
    unit: Unit.of(@unit.utf8() else fail malformed()) else fail malformed(),
    status: Status.all.get(@status) else fail malformed(),
  }
}

fn malformed() -> Damage { Damage { problem: "a page holds a malformed record" } }

pub fn Page.encode(self, number: PageNumber, seed: Seed) -> List<u8> {
  claim result.size == page_size

  var image = List.filled(page_size, u8(0))
  image.store_le64(4, u64(@bucket))
  image.store_le64(12, u64(@next else 0))
  image.store_le16(20, u16(@entries.size))
  image[entries_at..entries_at + @entries.size].copy_from(@entries)
  seal(edit image, number, seed)
  image
}

// Returns none unless `image` is an intact page that was written as this one, in this yard.
pub fn Page.decode(image: [u8], number: PageNumber, seed: Seed) -> Page? {
  if not is_sealed(image, number, seed) { return none }
  next = try image.le_i64(12)
  Page {
    bucket: try Bucket.of(try image.le_i64(4)),
    next: if next == 0 { none } else { try PageNumber.of(next) },
    entries: try image.slice(entries_at, entries_at + try image.le16(20)),
  }
}

pub data Header {
  hash_key: [u8; 16],
  // Each commit draws a new one, which tells that state of the file from every other, even in a
  // copy that has had as many commits.
  stamp: u64,
  buckets: BucketCount,
  pages: PageCount,
  entry_bytes: Size,
  has_unit_keys: Bool = false,
  // Whether the hash key also marks the yard's pages as its own. Older yards' pages aren't marked.
  has_id: Bool = false,
} where buckets < pages

// This is a header's form in a journal. The stamp took the place of a count of commits, and keeps
// that field's name so that older and newer programs read each other's journals.
pub Header is Bytes { stamp as "commits" }

pub fn Header.seed(self) -> Seed {
  if @has_id { crc.crc32c(0, @hash_key) } else { 0 }
}

pub fn hash_key_of(source: [u8]) -> [u8; 16] {
  require source.size == 16

  var key = [u8(0); 16]
  key.copy_from(source)
  key
}

pub fn Header.encode(self) -> List<u8> {
  claim result.size == page_size

  var image = List.filled(page_size, u8(0))
  image[4..16].copy_from(Version.of(@has_unit_keys, @has_id).signature)
  image[16..32].copy_from(@hash_key)
  image.store_le64(32, @stamp)
  image.store_le64(40, u64(@buckets))
  image.store_le64(48, u64(@pages))
  image.store_le64(56, u64(@entry_bytes))
  seal(edit image, 0, seed: 0)
  image
}

// Returns none unless `image` is an intact header of a known version.
pub fn Header.decode(image: [u8]) -> Header? {
  if not is_sealed(image, 0, seed: 0) { return none }
  version = try Version.all.first_where(known => image[4..16] == known.signature.bytes)
  buckets = try BucketCount.of(try image.le_i64(40))
  pages = try PageCount.of(try image.le_i64(48))
  if buckets >= pages { return none }
  Header {
    hash_key: hash_key_of(image[16..32]),
    stamp: try image.le64(32),
    buckets,
    pages,
    entry_bytes: try Size.of(try image.le_i64(56)),
    has_unit_keys: version.has_unit_keys,
    has_id: version.has_id,
  }
}

// The page's number goes into its checksum, so a page that lands in the wrong place is noticed.
fn checksum(image: [u8], number: Size, seed: Seed) -> u32 {
  require image.size == page_size

  crc.crc32c(crc.crc32c(seed, u64(number).le_bytes()), image[checksum_size..])
}

fn seal(edit image: [u8], number: Size, seed: Seed) {
  require image.size == page_size

  image.store_le32(0, checksum(image, number, seed))
}

fn is_sealed(image: [u8], number: Size, seed: Seed) -> Bool {
  image.size == page_size and image.load_le32(0) == checksum(image, number, seed)
}

pub proof fn a_page_reads_back(page: Page, number: PageNumber, seed: Seed) {
  claim Page.decode(page.encode(number, seed), number, seed) == page
}

pub proof fn a_header_reads_back(header: Header) { claim Header.decode(header.encode()) == header }
