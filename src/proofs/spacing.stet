// Why a count of violations needs only the end of the line.
part of spacing

// Cars that are a whole window behind the end of the line make no difference.
pub proof fn older_cars_are_history(limit: Limit, older: [Bool], rest: [Bool], on_line: Int) {
  require limit.in_any - 1 <= on_line <= rest.size
  claim total_excess(limit, older + rest, older.size + on_line)
    == total_excess(limit, rest, on_line)

  same_sums(limit, older, rest, on_line, rest.size + limit.in_any)
}

proof fn same_sums(limit: Limit, older: [Bool], rest: [Bool], on_line: Int, end: Int) {
  require end >= 0, on_line >= 0
  require every last in 0..end {
    excess(limit, older + rest, older.size + on_line, older.size + last)
      == excess(limit, rest, on_line, last)
  }

  claim range_list(0, older.size + end)
      .sum(at => excess(limit, older + rest, older.size + on_line, at))
    == range_list(0, end).sum(at => excess(limit, rest, on_line, at))

  if end > 0 { same_sums(limit, older, rest, on_line, end - 1) }
}

// Among the first `windows` windows, replacing one car adds as many violations as it does to the
// cars around it, taken by themselves.
proof fn only_near_cars_matter(
  limit: Limit,
  cars: [Bool],
  on_line: Int,
  at: Int,
  car: Bool,
  windows: Int,
) {
  require 0 <= on_line <= at < cars.size, windows >= 0

  spec start = max(at - limit.in_any, 0)
  spec end = min(at + limit.in_any, cars.size)
  spec after = cars.with_item_at(at, car)
  spec near = range_list(0, max(min(windows, end + limit.in_any) - start, 0))
  claim range_list(0, windows).sum(last => excess(limit, after, on_line, last))
      - range_list(0, windows).sum(last => excess(limit, cars, on_line, last))
    == near.sum(last => excess(limit, after[start..end], 0, last))
      - near.sum(last => excess(limit, cars[start..end], 0, last))

  if windows == 0 { return }
  last = windows - 1
  only_near_cars_matter(limit, cars, on_line, at, car, last)

  // A window that holds the car lies within the near ones, and any other is unchanged.
  prove if at <= last < at + limit.in_any {
    excess(limit, after, on_line, last) == excess(limit, after[start..end], 0, last - start)
      and excess(limit, cars, on_line, last) == excess(limit, cars[start..end], 0, last - start)
  } else {
    excess(limit, after, on_line, last) == excess(limit, cars, on_line, last)
      and excess(limit, after[start..end], 0, last - start)
        == excess(limit, cars[start..end], 0, last - start)
  }
}
