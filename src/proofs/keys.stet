// Lemmas about the number of different keys.

part of stretches

proof fn first_key_counts_once<K: Exact>(first: K, rest: [K]) {
  claim distinct_count([first] + rest) == distinct_count(rest) + if rest.has(first) { 0 } else { 1 }

  if rest.size > 0 { first_key_counts_once(first, rest[..rest.size - 1]) }
}

proof fn part_has_fewer_keys<K: Exact>(keys: [K], start: Int, end: Int) {
  require 0 <= start <= end <= keys.size
  decreases start + keys.size - end
  claim distinct_count(keys[start..end]) <= distinct_count(keys)

  if start > 0 {
    part_has_fewer_keys(keys, start - 1, end)
    first_key_counts_once(keys[start - 1], keys[start..end])
  } else if end < keys.size {
    part_has_fewer_keys(keys, start, end + 1)
  }
}
