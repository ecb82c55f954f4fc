import ./index { Index }

test "a journal's end is kept whole past 4 GB" {
  var pager = Index.new().into_pager()
  expect journal_end(edit pager) fails Error.unknown_format
  end = Position { offset: (5 << 32) + 7, entries: (1 << 32) + 3, checksum: 9 }
  stamp(edit pager, end)
  expect journal_end(edit pager) == end
}
