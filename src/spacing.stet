// Spacing limits, and how badly a run of cars breaks one.
part proofs/spacing

import json { Json }
import ./names { Name }

pub const longest_window = 100

type CarCount = Int where 0 <= it <= longest_window

// As in "at most 2 sunroofs in any 5 cars".
pub data Limit { option: Name, at_most: CarCount, in_any: CarCount }
  where at_most < in_any, "at_most must be less than in_any"

pub Limit is Json

pub type Limits = List<Limit> where every at, limit in it { not it[..at].has(limit) }

// A limit that's listed twice counts once, where it's first listed.
pub fn each_once(listed: [Limit]) -> Limits {
  claim every limit: Limit { result.has(limit) == listed.has(limit) }

  Set.of(listed).keys()
}

// Counts one violation for each car too many in each window of `in_any` positions. `has_option`
// has an item for each car, and its first `on_line` are already on the line. Windows that hold only
// those are history, and don't count.
//
// A window may hang over either end. Otherwise a crowd of sunroofs would count for less at the end
// of the sequence, and only until more cars were ordered.
pub fn violations(limit: Limit, has_option: [Bool], on_line: Size) -> Int {
  claim result == total_excess(limit, has_option, on_line)

  var total = 0, in_window = 0
  for last in 0..has_option.size + limit.in_any {
    invariant in_window
      == count_before(has_option, last) - count_before(has_option, last - limit.in_any)
    invariant total == range_list(0, last).sum(at => excess(limit, has_option, on_line, at))

    if last < has_option.size and has_option[last] { in_window += 1 }
    if last >= limit.in_any and has_option[last - limit.in_any] { in_window -= 1 }
    if last >= on_line { total += max(in_window - limit.at_most, 0) }
  }

  total
}

// Puts another car at index `at`, and returns how many violations that adds. It reads only the cars
// that share a window with that one.
pub fn replace_car(
  limit: Limit,
  edit has_option: [Bool],
  on_line: Size,
  at: Size,
  car: Bool,
) -> Int {
  require on_line <= at < has_option.size
  claim has_option == (old has_option).with_item_at(at, car)
  claim result
    == total_excess(limit, has_option, on_line) - total_excess(limit, old has_option, on_line)

  (start, end) = (max(at - limit.in_any, 0), min(at + limit.in_any, has_option.size))
  proof only_near_cars_matter(limit, has_option, on_line, at, car, has_option.size + limit.in_any)
  before = violations(limit, has_option[start..end], 0)
  has_option[at] = car
  violations(limit, has_option[start..end], 0) - before
}

pub spec fn total_excess(limit: Limit, has_option: [Bool], on_line: Int) -> Int {
  range_list(0, has_option.size + limit.in_any).sum(at => excess(limit, has_option, on_line, at))
}

// How many cars too many are in the window that ends at index `last`.
spec fn excess(limit: Limit, has_option: [Bool], on_line: Int, last: Int) -> Int {
  in_window = count_before(has_option, last + 1) - count_before(has_option, last + 1 - limit.in_any)
  if last >= on_line and in_window > limit.at_most { in_window - limit.at_most } else { 0 }
}

spec fn count_before(has_option: [Bool], end: Int) -> Int {
  has_option[..min(max(end, 0), has_option.size)].count(has => has)
}
