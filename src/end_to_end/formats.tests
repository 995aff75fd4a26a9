// What the file looks like on the disk, in each of its formats, and which of its pages a check
// reads.
import crc
import siphash
import server/scenarios { run_command }
import ../addressing { bucket_of }
import ../helpers { long_code, long_unit }
import ../main { Job, create_with_fixed_key, file_of, says, with_full_yard, with_machine }
import ../pages { Header, Page, page_size }

// If this fails, the hash, the addressing or the layout has changed, and existing files may be
// misread. Give the header a new signature along with the new checksum.
test "the file's format stays the same" with scenarios {
  (is_old, checksum) = each((true, 1798475342), (false, 3090797178))
  with_full_yard(is_old: is_old, () => {
    file = file_of("yard")
    header = Header.decode(file[..page_size]) else panic("it's intact")
    expect header.encode() == file[..page_size]

    // The stamp is random.
    expect crc.crc32(0, Header { ..header, stamp: 1 }.encode() + file[page_size..]) == checksum
  })
}

test "a split spreads an overflowing bucket over two" with scenarios {
  with_full_yard(() => {
    expect run_command(Job.splitting_grant.arguments()).exit_code == 0
    expect run_command("yard verify") == says("ok: 18 records, 4 buckets, 0 overflow pages")
  })
}

// The test of the format shows that this is a file from before units had records, byte for byte.
test "a file from before overlocks has none, and a unit's change reaches all its codes"
    with scenarios {
  with_full_yard(is_old: true, () => {
    before = run_command("yard list")
    expect run_command("yard units") == says("occupied 16 {long_unit}")
    expect run_command(Job.overlock.arguments()) == says("overlocked {long_unit}")
    expect run_command("yard list").stdout == before.stdout.replace("active", "overlocked")

    // The unit's own record has split a bucket, but isn't counted.
    expect run_command("yard verify") == says("ok: 17 records, 4 buckets, 0 overflow pages")
    expect run_command(Job.release.arguments()) == says("released {long_unit}")
    expect run_command("yard list") == before
    expect run_command(Job.vacate.arguments()) == says("vacated {long_unit}")
    expect run_command("yard units") == says("vacant 0 {long_unit}")
  })
}

fn signature() -> List<u8> { file_of("yard")[4..16] }

test "the first overlock gives the file a signature that older programs refuse" with scenarios {
  (is_old, first, second) = each((true, "v1", "v2"), (false, "v3", "v4"))
  with_machine(() => {
    if is_old { create_with_fixed_key("yard", is_old: true) } else { _ = run_command("yard init") }
    expect run_command("yard batch", input: "grant 1 A1\nrelease A1\nvacate A1\n").exit_code == 0
    expect signature() == "gatecodes {first}".bytes
    expect run_command("yard overlock A1") == says("overlocked A1")
    expect run_command("yard grant 2 B2") == says("granted B2")
    expect signature() == "gatecodes {second}".bytes

    // This pins the layout of a unit's entry, and of an overlocked code's.
    expect run_command("yard overlock B2") == says("overlocked B2")
    file = file_of("yard")
    expect file.contains(concat([[2, 2, 131], "B2B2"]))
      and file.contains(concat([[1, 2, 3], "2B2"]))
  })
}

// Returns the pages that a check of this code may read: the header, and then its bucket's chain.
fn pages_for(code: Text) -> List<Int> {
  file = file_of("yard")
  header = Header.decode(file[..page_size]) else panic("it's intact")
  bucket = bucket_of(siphash.siphash(header.hash_key, code), header.buckets)
  var numbers: List<Int> = [0, 1 + bucket]
  loop {
    number = numbers[numbers.size - 1]
    image = file[number * page_size..][..page_size]
    page = Page.decode(image, number, header.seed()) else panic("it's intact")
    numbers.push(page.next else return numbers)
  }
}

test "a check reads the header and its bucket's chain, and nothing else" with scenarios {
  is_batch = each(false, true)
  is_overlocked = each(false, true)
  with_full_yard(() => {
    if is_overlocked {
      // A unit with a short name doesn't split the bucket that has the overflow page.
      input = "revoke {long_code(2)}\ngrant {long_code(2)} A1\noverlock A1\n"
      expect run_command("yard batch", input: input).exit_code == 0
    }

    var longest = 0
    for number in 0..20 {
      code = long_code(number)
      expected = pages_for(code)
      (earlier, earlier_whole) = (Disk.read_at.calls.size, Fs.read.calls.size)
      checked = if is_batch {
        run_command("yard batch", input: "check {code}\n")
      } else {
        run_command("yard check {code}")
      }

      expect checked.exit_code
        == if (number == 2 and not is_overlocked) or 3 <= number < 17 { 0 } else { 1 }
      reads = Disk.read_at.calls[earlier..]
      expect reads.map(read => Int(read.args.at)) == expected.map(page => page * page_size)
      expect reads.all(read => read.result is some(:ok(size)) and size == page_size)

      // It looks for a journal, and reads no other file whole.
      expect Fs.read.calls[earlier_whole..].all(read => read.result is some(:failed(:missing)))
      longest = max(longest, expected.size)
    }

    expect longest == 3  // Some of the chains had an overflow page.
  })
}
