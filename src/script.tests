import ./wording

test "an edit's text parses as that edit" (change: Edit) {
  expect parse(wording.edit_text(change)) == Step.change(change)
}

test "questions, spacing and comments" {
  expect parse("status") == Step.status
  expect parse("\tconnected  #2-shaft stope ") == Step.connected("#2-shaft", "stope")
  expect parse(each("", "  ", "# close decline", " #close")) is none
}

test "a line that isn't understood is refused whole" {
  expect parse(
    each(
      "close",
      "close a b",
      "shut a",
      "tunnel a b",
      "connected a",
      "status a",
      "Close a",
      "close a # why",
    )
  ) fails Problem.unknown_form
  expect parse("area a\u{1b}b") fails Problem.bad_name
  expect parse([0xff]) fails Problem.not_utf8
}
