// A script has an edit or a question on each line, in the command line's words.
must not panic

import ./edits { Edit, Kind, Name }

pub type Step = change(Edit) | connected(Name, Name) | status | risks | escape(Name)

pub table Problem | message: Str {
  not_utf8        | "the line isn't UTF-8"
  bad_line_end    | "a line has to end with LF or CR LF"
  bad_name        | "a name must be one word, with no control characters"
  unknown_form    | "expected area, junction, exit, open, close or escape and a name, tunnel or move and three names, connected and two, status or risks"
}

fn name(word: Str) -> Name { Name.of(word) else fail Problem.bad_name }

// Whether anything follows a character that an editor may show as the end of a line.
fn hides_a_line(comment: Str) -> Bool {
  var has_ended = false
  for c in comment.chars {
    if has_ended and not c.is_space() { return true }
    if c is '\u{b}' | '\u{c}' | '\r' | '\u{85}' | '\u{2028}' | '\u{2029}' { has_ended = true }
  }

  false
}

// Returns none for a blank line, or for a comment, which is a line that begins with #.
pub fn parse(line: [u8]) -> Step? {
  text = line.utf8() else fail Problem.not_utf8
  if text.is_blank() { return none }
  if text.trim_start().starts_with("#") {
    if hides_a_line(text.trim_start()) { fail Problem.bad_line_end }
    return none
  }

  match text.words().list() {
    ["tunnel", tunnel, from, to] => :change(:tunnel(name(tunnel), name(from), name(to)))
    ["open", tunnel] => :change(:open(name(tunnel)))
    ["close", tunnel] => :change(:close(name(tunnel)))
    ["move", tunnel, from, to] => :change(:move(name(tunnel), name(from), name(to)))
    ["connected", first, second] => :connected(name(first), name(second))
    ["status"] => :status
    ["risks"] => :risks
    ["escape", place] => :escape(name(place))
    [word, place] =>
      :change(:place(Kind.from_name(word) else fail Problem.unknown_form, name(place)))
    else => fail Problem.unknown_form
  }
}
