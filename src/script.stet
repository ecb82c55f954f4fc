// A script has an edit or a question on each line, in the command line's words.
must not panic

import ./edits { Edit, Kind, Name, Refusal }

pub type Step = change(Edit) | connected(Name, Name) | status | risks | escape(Name)

pub type Problem = not_utf8 | bad_line_end | bad_name | unknown_form

// Why a script was refused. Its lines are numbered from 1.
pub type BadLine = malformed(number: Int, Problem) | refused(number: Int, Refusal)

fn name(word: Str) -> Name { Name.of(word) else fail Problem.bad_name }

// Whether anything follows a character that an editor may show as the end of a line.
fn hides_a_line(comment: Str) -> Bool {
  var has_ended = false
  for c in comment.chars {
    if has_ended and not c.is_space() { return true }
    if c is '\u{b}' | '\u{c}' | '\r' | '\u{85}' | '\u{2028}' | '\u{2029}' { has_ended = true }
  }

  false
}

// Returns none for a blank line, or for a comment, which is a line that begins with #.
pub fn parse(line: [u8]) -> Step? {
  text = line.utf8() else fail Problem.not_utf8
  if text.is_blank() { return none }
  if text.trim_start().starts_with("#") {
    if hides_a_line(text.trim_start()) { fail Problem.bad_line_end }
    return none
  }

  match text.words().list() {
    ["tunnel", tunnel, from, to] => :change(:tunnel(name(tunnel), name(from), name(to)))
    ["open", tunnel] => :change(:open(name(tunnel)))
    ["close", tunnel] => :change(:close(name(tunnel)))
    ["move", tunnel, from, to] => :change(:move(name(tunnel), name(from), name(to)))
    ["connected", first, second] => :connected(name(first), name(second))
    ["status"] => :status
    ["risks"] => :risks
    ["escape", place] => :escape(name(place))
    [word, place] =>
      :change(:place(Kind.from_name(word) else fail Problem.unknown_form, name(place)))
    else => fail Problem.unknown_form
  }
}
