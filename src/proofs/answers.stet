// Why `count` can add up each start's ends without visiting them.

part of stretches

proof fn count_of_ends(found: Stretches, start: Int, below: Int) {
  require found.is_valid(), 0 <= start < found.item_count(), 0 <= below <= found.item_count() + 1
  claim range_list(0, below).count(end => found.qualifies(start, end))
    == max(0, min(below, found.last_end(start) + 1) - found.first_end(start))

  if below > 0 { count_of_ends(found, start, below - 1) }
}
