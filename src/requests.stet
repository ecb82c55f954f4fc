// Runs a command's steps on a mine. Each function returns the text to print, and has unlocked the
// mine by then, so that a slow reader of that text holds nobody up.
import io
import ./audit
import ./commit { InDoubt }
import ./edits { Refusal }
import ./mine
import ./queue
import ./safety
import ./script { BadLine, Step }
import ./sessions { Session }
import ./store
import ./wording

// `not_installed` is what kept edits that were recorded from reaching the index and the journal.
pub data Reply { text: Text, not_installed: io.Error? = none }

fn perform(edit session: Session, step: Step, is_drill: Bool) -> Text {
  // The text is worded from what the mine said about this very step.
  claim if succeeds {
    match step {
      :change(change) => any mine.apply(_, asked) returned made {
        asked == change
          and result == match made {
            none => wording.unchanged(change)
            some(report) if is_drill => wording.report(change, report)
            some(report) => wording.journaled(session.edit_count(), change, report)
          }
      }
      :connected(first, second) => any mine.are_connected(_, from, to) returned answer {
        from == first and to == second and result == wording.connection(first, second, answer)
      }
      :status => any mine.status(_) returned found { result == wording.status(found) }
      :risks => any safety.risks(_) returned found { result == wording.risks(found) }
      :escape(place) => any safety.escape(_, asked) returned found {
        asked == place and result == wording.escape(place, found)
      }
    }
  }

  claim if succeeds { mine.apply never failed }
  claim if succeeds and (old session.has_edits() or mine.apply returned some(_)) {
    session.has_edits()
  }

  match step {
    :change(change) => match session.apply(change) {
      none => wording.unchanged(change)
      some(report) if is_drill => wording.report(change, report)
      some(report) => wording.journaled(session.edit_count(), change, report)
    }
    :connected(first, second) => {
      wording.connection(first, second, mine.are_connected(edit session.index, first, second))
    }
    :status => wording.status(mine.status(edit session.index))
    :risks => wording.risks(safety.risks(edit session.index))
    :escape(place) => wording.escape(place, safety.escape(edit session.index, place))
  }
}

fn perform_all(edit session: Session, lines: [u8], is_drill: Bool) -> Text {
  claim if succeeds { mine.apply never failed }
  claim if succeeds { session.has_edits() or not mine.apply returned some(_) }

  var text = "", number = 0
  for line in (lines.strip_prefix("\u{feff}") else lines).split('\n') {
    invariant session.has_edits() or not mine.apply returned some(_)

    number += 1
    parsed = script.parse(line) catch problem { fail BadLine.malformed(number, problem) }
    step = parsed else continue
    text.add(perform(edit session, step, is_drill) catch Refusal(reason) {
      fail BadLine.refused(number, reason)
    })
  }

  text
}

pub fn run_one(folder: Path, step: Step) -> Reply {
  // There's no reply for an edit that changed the mine until it has been saved.
  claim if succeeds {
    after mine.apply(_, _) returned some(_) { commit.save returned _ }
  }

  // Once a save has been tried, the only failure is one that says it may have counted.
  claim fails InDoubt or commit.save never called or (succeeds and commit.save never failed)
  claim before commit.save(_, _) { queue.is_alone() }

  // The reply has a warning exactly if the commit couldn't be installed.
  claim if succeeds {
    (result.not_installed is none) == not commit.install failed _
  }

  // A question changes no file.
  claim if step is not :change(_) { commit.save never called and commit.install never called }

  if step is :change(_) {
    var writer = store.open_to_edit(folder)
    text = perform(edit writer.session, step, is_drill: false)
    Reply { text, not_installed: writer.commit() }
  } else {
    var reader = store.open_to_read(folder)
    Reply { text: perform(edit reader.session, step, is_drill: false) }
  }
}

// Records all of a script's edits, or none of them.
pub fn apply(folder: Path, lines: [u8]) -> Reply {
  // There's one save, which comes after the last line and before the reply.
  claim commit.save.calls.size <= 1
  claim before commit.save(_, _) { perform_all returned _ and mine.apply never failed }
  claim if succeeds {
    after mine.apply(_, _) returned some(_) { commit.save returned _ }
  }

  // Once a save has been tried, the only failure is one that says it may have counted.
  claim fails InDoubt or commit.save never called or (succeeds and commit.save never failed)
  claim before commit.save(_, _) { queue.is_alone() }

  // The reply has a warning exactly if the commit couldn't be installed.
  claim if succeeds {
    (result.not_installed is none) == not commit.install failed _
  }

  var writer = store.open_to_edit(folder)
  text = perform_all(edit writer.session, lines, is_drill: false)
  Reply { text, not_installed: writer.commit() }
}

// Says what a script would do.
pub fn drill(folder: Path, lines: [u8]) -> Reply {
  claim commit.save never called and commit.install never called

  var reader = store.open_to_read(folder)
  text = perform_all(edit reader.session, lines, is_drill: true)
  Reply { text: text + wording.end_of_drill }
}

pub fn check_index(folder: Path) -> Reply {
  var reader = store.open_to_read(folder)
  Reply { text: wording.summary(audit.audit(edit reader.session.index, reader.history())) }
}

pub fn rebuild(folder: Path) -> Reply {
  (edits, not_installed) = store.rebuild(folder)
  Reply { text: wording.rebuilt(edits), not_installed }
}
