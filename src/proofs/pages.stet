// Lemmas about a page's entries.
part of pages

proof fn entries_join(front: [u8], back: [u8]) {
  require is_whole(front)
  decreases front.size

  claim items_in(front + back) == items_in(front) + items_in(back)
  claim is_whole(front + back) == is_whole(back)

  if first_size(front) is some(end) { entries_join(front[end..], back) }
}

proof fn passing_an_entry(entries: [u8], start: Int, end: Int) {
  require 0 <= start <= end <= entries.size
  require is_whole(entries[..start]), first_size(entries[start..]) == end - start

  claim is_whole(entries[..end]) and is_whole(entries[start..end])
  claim items_in(entries[..end]) == items_in(entries[..start]) + items_in(entries[start..end])
  claim items_in(entries) == items_in(entries[..end]) + items_in(entries[end..])
  claim is_whole(entries) == is_whole(entries[end..])

  entries_join(entries[..start], entries[start..end])
  entries_join(entries[..end], entries[end..])
}

proof fn removing_an_entry(entries: [u8], start: Int, end: Int) {
  require 0 <= start <= end <= entries.size
  require is_whole(entries[..start]), first_size(entries[start..]) == end - start

  spec rest = entries[..start] + entries[end..]
  claim is_whole(rest) == is_whole(entries)
  claim is_permutation(items_in(rest) + items_in(entries[start..end]), items_in(entries))

  passing_an_entry(entries, start, end)
  entries_join(entries[..start], entries[end..])
}

proof fn adding_an_entry(entries: [u8], key: Key, record: Record) {
  spec added = [u8(key.name().size), u8(record.unit.size), status_byte(key, record)]
    + key.name()
    + record.unit.bytes
  claim if is_whole(entries) {
    is_whole(entries + added)
      and items_in(entries + added) == items_in(entries) + [item(key, record)]
  }

  // The new entry is read by itself, since the others end where it begins.
  if is_whole(entries) { entries_join(entries, added) }
}
