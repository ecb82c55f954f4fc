import ./wording

test "an edit's text parses as that edit" (change: Edit) {
  expect parse(wording.edit_text(change)) == Step.change(change)
}

test "questions, spacing and comments" {
  expect parse("status") == Step.status
  expect parse("risks") == Step.risks and parse("escape risks") == Step.escape("risks")
  expect parse("\tconnected  #2-shaft stope ") == Step.connected("#2-shaft", "stope")
  expect parse(each("", "  ", "# close decline", " #close")) is none
}

test "a line that isn't understood is refused whole" {
  expect parse(
    each(
      "close",
      "close a b",
      "shut a",
      "tunnel a b",
      "move a",
      "move a b",
      "move a b c d",
      "connected a",
      "status a",
      "risks a",
      "escape",
      "escape a b",
      "Close a",
      "close a # why",
    )
  ) fails Problem.unknown_form
  expect parse("area a\u{1b}b") fails Problem.bad_name
  expect parse([0xff]) fails Problem.not_utf8
}

// These are all that Unicode has besides LF, and an editor may show any of them as a new line.
const line_ends: List<Text> = ["\r", "\u{b}", "\u{c}", "\u{85}", "\u{2028}", "\u{2029}"]

test "an edit that looks to be on a line of its own is never skipped" (change: Edit, note: Name) {
  line_end = each(line_ends)
  expect parse("# {note}{line_end}{wording.edit_text(change)}") fails Problem(_)

  // With nothing after it, it hides nothing.
  expect parse("# {note}{line_end}") is none and parse("# {note}{line_end}\r") is none
  expect parse("{wording.edit_text(change)}\r") == Step.change(change)
}
