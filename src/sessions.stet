// A mine in memory: its index, and the journal entries that go with the changes to it. Nothing
// reaches the files until it's made into a commit.
import ./commit { Commit }
import ./edits { Edit, Report }
import ./header
import ./index { Index }
import ./journal { Entry, Position }
import ./mine
import ./pager { Pager, page_bytes }

// The two sizes are how much of each file it builds on.
pub type Session {
  pub index: Index,
  index_size: Size = 0,
  journal_size: Size = 0,
  entries: List<u8> = [],
  end: Position = Position {},  // where the journal ends with `entries`
}

// Returns an empty mine that has no files yet.
pub fn Session.new() -> Session { Session { index: Index.new() } }

pub fn Session.open(take pager: Pager) -> Session {
  end = header.journal_end(edit pager)
  header.verify_current_format(edit pager)
  index_size = pager.file_pages() * page_bytes
  Session { index: Index.open(pager), index_size, journal_size: end.offset, end }
}

// The index takes the place of the whole file. It was made from this much of the journal, and then
// these entries.
pub fn Session.rebuilt(
  take index: Index,
  journal_size: Size,
  take entries: List<u8>,
  end: Position,
) -> Session {
  Session { index, journal_size, entries, end }
}

// Returns the edit's report, or none if it changed nothing. Only a change is journaled.
pub fn Session.apply(edit self, change: Edit) -> Report? {
  // The report that's returned, and the one that's journaled, are the mine's own for this edit.
  claim if succeeds { last mine.apply(_, change) returned made and made == result }
  claim before journal.append(_, _, entry) {
    entry.change == change
      and last mine.apply(_, change) returned some(made)
      and made == entry.report
  }

  claim if succeeds {
    journal.append.calls.size == if result is none { 0 } else { 1 }
  }

  claim if succeeds { mine.apply never failed and mine.apply.calls.size == 1 }
  claim if succeeds and (old @has_edits() or result is not none) { @has_edits() }

  report = try mine.apply(edit @index, change)
  journal.append(edit @entries, edit @end, Entry { change, report })
  report
}

// The number of edits in the journal, including this session's.
pub fn Session.edit_count(self) -> Int { @end.entries }

pub fn Session.has_edits(self) -> Bool { not @entries.is_empty() }

pub fn Session.into_commit(take self) -> Commit {
  Session { index, index_size, journal_size, entries, end } = take self
  var pager = index.into_pager()
  header.stamp(edit pager, end)
  Commit { journal_size, entries, index_size, pages: pager.into_changes() }
}
