// What can be done to a mine, and what it reports in return.

// A name is one word that's safe to print, so no name can pass for a part of a report.
pub type Name = Text where is_name(it), "must be one word, with no control characters"

fn is_name(text: Str) -> Bool {
  not text.is_empty() and text.chars.all(c => not c.is_space() and not c.is_unsafe_to_print())
}

pub type Kind = area | junction | exit

pub type Edit =
  | place(kind: Kind, name: Name)             // adds a place, or changes its kind
  | tunnel(name: Name, from: Name, to: Name)  // adds an open tunnel
  | open(tunnel: Name)
  | close(tunnel: Name)
  | move(tunnel: Name, from: Name, to: Name)  // gives a tunnel new ends

pub type Outcome =
  | place_added
  | kind_changed
  | regions_joined
  | spare_opened
  | spare_closed
  | replaced(by: Text)
  | region_split
  | moved

// The lists are in order of name. A work area that's added with no way out counts as cut off.
pub data Report { outcome: Outcome, cut_off: List<Text> = [], reconnected: List<Text> = [] }

pub type Refusal =
  | unknown_place(Name)
  | unknown_tunnel(Name)
  | same_place_twice(tunnel: Name)
  | tunnel_goes_elsewhere(tunnel: Name, from: Text, to: Text)

expect is_name("Level-5/Süd#2")
expect not is_name(each("", "two words", "a\nb", "a\u{a0}b", "\u{1b}[2J", "a\u{202e}b"))
