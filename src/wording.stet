// The text of reports, answers and messages.
import io
import ./audit { Mismatch, Summary }
import ./edits { Edit, Name, Outcome, Refusal, Report }
import ./folders
import ./header
import ./journal
import ./matching
import ./mine { Status }
import ./pager
import ./safety { Escape, Risks, Route }
import ./script { BadLine, Problem }

// An edit is shown as the words that make it.
pub fn edit_text(change: Edit) -> Text {
  match change {
    :place(kind, name) => "{kind.name} {name}"
    :tunnel(name, from, to) => "tunnel {name} {from} {to}"
    :open(name) => "open {name}"
    :close(name) => "close {name}"
    :move(name, from, to) => "move {name} {from} {to}"
  }
}

fn outcome_text(outcome: Outcome) -> Text {
  match outcome {
    :place_added => "added"
    :kind_changed => "kind changed"
    :regions_joined => "regions joined"
    :spare_opened => "ends were already connected"
    :spare_closed => "ends still connected"
    :replaced(by) => "ends still connected, through {by}"
    :region_split => "region split"
    :moved => "moved"
  }
}

pub fn report(change: Edit, made: Report) -> Text {
  var text = "{edit_text(change)}: {outcome_text(made.outcome)}\n"
  for area in made.cut_off { text.add("  cut off: {area}\n") }
  for area in made.reconnected { text.add("  reconnected: {area}\n") }
  text
}

pub fn journaled(number: Int, change: Edit, made: Report) -> Text {
  "#{number} {report(change, made)}"
}

pub fn unchanged(change: Edit) -> Text {
  state = match change {
    :place(_, _) | :tunnel(_, _, _) | :move(_, _, _) => "on file"
    :open(_) => "open"
    :close(_) => "closed"
  }

  "{edit_text(change)}: already {state}\n"
}

pub fn connection(first: Name, second: Name, are_connected: Bool) -> Text {
  "{first} and {second} are {if are_connected { "connected" } else { "not connected" }}\n"
}

pub fn status(found: Status) -> Text {
  Status { with_exit, cut_off, closed_tunnels } = found
  areas = (cut_off.size + with_exit.size).with_noun("work area", "work areas")
  var text = "{cut_off.size} of {areas} cut off\n"
  for area in cut_off { text.add("  cut off: {area}\n") }
  for area in with_exit { text.add("  reaches an exit: {area}\n") }
  for tunnel in closed_tunnels { text.add("  closed tunnel: {tunnel}\n") }
  text
}

pub fn risks(found: Risks) -> Text {
  Risks { areas, cut_off, one_way_out, tunnels } = found
  share = "{one_way_out.size} of {areas.with_noun("work area")}"
  var text = "{share} with one way out, {cut_off.size} cut off\n"
  for area in cut_off { text.add("  cut off: {area}\n") }
  for area in one_way_out {
    text.add("  one way out: {area.name}, through {area.through}\n")
  }

  for tunnel in tunnels {
    text.add("  critical tunnel: {tunnel.name}, for {tunnel.areas.with_noun("work area")}\n")
  }

  text
}

fn route_text(route: Route) -> Text {
  var text = "  route to {route[route.size - 1].to}\n"
  for direction in route {
    text.add("    {direction.tunnel} to {direction.to}")
    if direction.mark is some(mark) { text.add(" ({mark.name})") }
    text.add("\n")
  }

  text
}

pub fn escape(place: Name, found: Escape) -> Text {
  match found {
    :exit => "{place} is an exit\n"
    :one_way_out(route) => "{place} has one way out\n{route_text(route)}"
    :two_ways_out(better, other) =>
      "{place} has two ways out\n{route_text(better)}{route_text(other)}"
    :cut_off(some(route)) => "{place} is cut off\n{route_text(route)}"
    :cut_off(none) => "{place} is cut off\n  no route, even with every tunnel open\n"
  }
}

pub fn summary(found: Summary) -> Text {
  counts = [
    found.edits.with_noun("edit", "edits"),
    found.places.with_noun("place", "places"),
    found.tunnels.with_noun("tunnel", "tunnels"),
    found.regions.with_noun("region", "regions"),
  ]

  "The index agrees with the journal: {counts.join(", ")}.\n"
}

pub fn rebuilt(edits: Int) -> Text {
  "The index was rebuilt from {edits.with_noun("edit", "edits")}.\n"
}

pub const end_of_drill = "This was a drill, and nothing was recorded.\n"

// The rest are messages for standard error. main adds the program's name and the line end.

pub fn refusal(reason: Refusal) -> Text {
  match reason {
    :unknown_place(name) => "there's no place named {name}"
    :unknown_tunnel(name) => "there's no tunnel named {name}"
    :same_place_twice(name) => "tunnel {name} has to join two different places"
    :tunnel_goes_elsewhere(name, from, to) => "tunnel {name} already joins {from} and {to}"
  }
}

pub fn bad_line(line: BadLine) -> Text {
  fault = match line {
    :malformed(number, problem) => "line {number}: {problem_text(problem)}"
    :refused(number, reason) => "line {number}: {refusal(reason)}"
  }

  "{fault}; nothing was recorded"
}

fn problem_text(problem: Problem) -> Text {
  match problem {
    :not_utf8 => "the line isn't UTF-8"
    :bad_line_end => "a line has to end with LF or CR LF"
    :bad_name => "a name must be one word, with no control characters"
    :unknown_form => "expected area, junction, exit, open, close or escape and a name, "
      + "tunnel or move and three names, connected and two, status or risks"
  }
}

pub fn folder_error(error: folders.Error) -> Text {
  match error {
    :no_mine => "there's no mine in that folder; `init` makes one"
    :already_exists => "that folder already has a mine's files"
  }
}

pub fn header_error(error: header.Error) -> Text {
  match error {
    :unknown_format => "the index has a format that this version doesn't know"
    :earlier_format => "the index is from an earlier version; `rebuild` makes a new one"
  }
}

pub fn pager_error(error: pager.Error) -> Text {
  match error {
    :damaged_page(number) => "page {number} of the index is damaged; `rebuild` makes a new index"
    :stale_pages => "the index has pages from different versions; `rebuild` makes a new one"
    :full => "the index has reached its largest size, 16 GB"
  }
}

pub fn matching_error(error: matching.Error) -> Text {
  match error {
    :journal_differs => "the journal isn't the one that the index was made from"
    :commit_does_not_follow_journal => "the commit file doesn't belong with this journal"
    :indexed_edits_not_in_journal =>
      "the journal doesn't match the edits that the index was made from; "
        + "removing the index accepts this journal and may give up edits"
  }
}

pub fn journal_damaged(at: journal.Damaged) -> Text {
  "the journal is damaged at edit #{at.entry}, byte {at.offset}"
}

pub const commit_damaged = "the commit file is damaged"
pub const index_missing = "the index is missing; `rebuild` makes a new one"
pub const mine_replaced = "the mine was moved or replaced during this edit; nothing was recorded"

pub fn mismatch(found: Mismatch) -> Text {
  subject: Text = match found {
    :places => "how many places there are"
    :place(name) => "place {name}"
    :tunnels => "how many tunnels there are"
    :tunnel(name) => "tunnel {name}"
    :regions => "which places are connected"
    :totals(around) => "the region around {around}"
  }

  "the index and the journal disagree about {subject}"
}

pub fn io_error(error: io.Error) -> Text { "{error}" }

pub fn not_installed(cause: io.Error) -> Text {
  "warning: recorded, but the next edit has to finish filing it: {cause}"
}

pub fn in_doubt(cause: io.Error) -> Text { "this may or may not have been recorded: {cause}" }

pub fn output_lost(cause: io.Error) -> Text { "done, but the output was lost: {cause}" }
