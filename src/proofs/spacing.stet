// Why a count of violations needs only the end of the line.
part of spacing

// Cars that are a whole window behind the end of the line make no difference.
pub proof fn older_cars_are_history(limit: Limit, older: [Bool], rest: [Bool], on_line: Int) {
  require limit.in_any - 1 <= on_line <= rest.size
  claim total_excess(limit, older + rest, older.size + on_line)
    == total_excess(limit, rest, on_line)

  same_sums(limit, older, rest, on_line, rest.size + limit.in_any)
}

proof fn same_sums(limit: Limit, older: [Bool], rest: [Bool], on_line: Int, end: Int) {
  require end >= 0, on_line >= 0
  require every last in 0..end {
    excess(limit, older + rest, older.size + on_line, older.size + last)
      == excess(limit, rest, on_line, last)
  }

  claim range_list(0, older.size + end)
      .sum(at => excess(limit, older + rest, older.size + on_line, at))
    == range_list(0, end).sum(at => excess(limit, rest, on_line, at))

  if end > 0 { same_sums(limit, older, rest, on_line, end - 1) }
}
