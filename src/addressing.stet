// Linear hashing's arithmetic: which bucket a hash belongs in, and which bucket splits next.
//
// The file grows in rounds. A round begins with a power of two of buckets, and splits each of them
// in order, so that it ends with twice as many. The number of buckets therefore says both which
// round it is and how far that has got.
must not panic

pub const max_buckets = 1 << 48  // More than a disk can hold.

pub type Bucket = Int where 0 <= it < max_buckets
pub type BucketCount = Int where 1 <= it <= max_buckets

// Returns the number of buckets that the current round began with.
fn round_size(buckets: BucketCount) -> BucketCount {
  claim result.is_power_of_two() and result <= buckets < 2 * result

  1 << (u64(buckets).bit_width() - 1)
}

pub fn next_to_split(buckets: BucketCount) -> Bucket {
  claim result < buckets

  buckets - round_size(buckets)
}

pub fn bucket_of(hash: u64, buckets: BucketCount) -> Bucket {
  claim result < buckets

  round = round_size(buckets)
  after_round = Int(hash & u64(2 * round - 1))
  if after_round < buckets { after_round } else { after_round - round }
}

// Adding a bucket leaves every code where it is, except that a code in the bucket that splits may
// move to the new one. So a split that redistributes that one bucket strands no record.
pub proof fn a_split_moves_only_its_own_codes(hash: u64, buckets: BucketCount) {
  require buckets < max_buckets

  claim bucket_of(hash, buckets + 1) == bucket_of(hash, buckets)
    or (bucket_of(hash, buckets) == next_to_split(buckets)
      and bucket_of(hash, buckets + 1) == buckets)

  round = round_size(buckets)
  prove round_size(buckets + 1) == if buckets + 1 == 2 * round { 2 * round } else { round }
}

// Each split is of the bucket after the last one's, until the round ends and they start again.
pub proof fn buckets_split_in_order(buckets: BucketCount) {
  require buckets < max_buckets

  claim next_to_split(buckets + 1)
    == if (buckets + 1).is_power_of_two() { 0 } else { next_to_split(buckets) + 1 }
}

expect [1, 2, 3, 4, 5, 6, 7, 8].map(buckets => next_to_split(buckets)) == [0, 0, 1, 0, 1, 2, 3, 0]

test "the buckets that haven't split yet hold twice as many hashes" {
  expect List.filled_by(8, hash => bucket_of(u64(hash), 6)) == [0, 1, 2, 3, 4, 5, 2, 3]
}
