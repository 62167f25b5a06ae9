// Why a count of violations needs only the end of the line.
part of spacing

// Cars that are a whole window behind the end of the line make no difference.
pub proof fn older_cars_are_history(limit: Limit, older: [Bool], rest: [Bool], on_line: Int) {
  require limit.in_any - 1 <= on_line <= rest.size
  claim total_excess(limit, older + rest, older.size + on_line)
    == total_excess(limit, rest, on_line)

  end = rest.size + limit.in_any
  prove every last in 0..end {
    excess(limit, older + rest, older.size + on_line, older.size + last)
      == excess(limit, rest, on_line, last)
  } by {
    counts_on(older, rest, last + 1)
    counts_on(older, rest, last + 1 - limit.in_any)
  }

  same_sums(limit, older, rest, on_line, end)
}

proof fn same_sums(limit: Limit, older: [Bool], rest: [Bool], on_line: Int, end: Int) {
  require end >= 0, on_line >= 0
  require every last in 0..end {
    excess(limit, older + rest, older.size + on_line, older.size + last)
      == excess(limit, rest, on_line, last)
  }

  claim range_list(0, older.size + end)
      .sum(at => excess(limit, older + rest, older.size + on_line, at))
    == range_list(0, end).sum(at => excess(limit, rest, on_line, at))

  if end > 0 { same_sums(limit, older, rest, on_line, end - 1) }
}

proof fn counts_on(older: [Bool], rest: [Bool], end: Int) {
  claim if end >= 0 {
    count_before(older + rest, older.size + end)
      == older.count(has => has) + count_before(rest, end)
  }

  prove if end >= 0 {
    (older + rest)[..older.size + min(end, rest.size)] == older + rest[..min(end, rest.size)]
  }
}
