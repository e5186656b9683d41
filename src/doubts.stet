// Which readers were unsure of a work, going by its judgments.
import server/private_rows
import ./access { Viewer }
import ./catalog
import ./state { State }
import ./work { WorkId }

// The judgment with this number is the reader's doubt, and was saved under this id.
spec fn is_doubt(state: State, project: Str, number: Int, id: WorkId, reader: Str) -> Bool {
  state.judgments.row((project, number)) is some(stored)
    and stored.read(private_rows.read_as(project)) is some(judgment)
    and judgment.work == id
    and judgment.reader == reader
    and judgment.verdict is :unsure
}

spec fn has_doubt(state: State, project: Str, id: WorkId, reader: Str) -> Bool {
  any number: Int { is_doubt(state, project, number, id, reader) }
}

// The reader was unsure of this work, under any id that it has had.
pub spec fn was_unsure(state: State, project: Str, id: WorkId, reader: Str) -> Bool {
  any other: WorkId {
    (other == id or state.merges.row((project, other)) == id)
      and has_doubt(state, project, other, reader)
  }
}

pub fn doubters(state: State, viewer: Viewer, id: WorkId) -> Set<Text> {
  spec project = viewer.project()
  claim every reader: Text { result.has(reader) == was_unsure(state, project, id, reader) }

  var found = Set<Text>()
  ids = catalog.all_ids(state, viewer, id)
  for at, each_id in ids {
    invariant every reader: Text {
      found.has(reader) == any done in ids[..at] { has_doubt(state, project, done, reader) }
    }

    found.add_all(doubters_under(state, viewer, each_id))
  }

  found
}

fn doubters_under(state: State, viewer: Viewer, id: WorkId) -> Set<Text> {
  spec project = viewer.project()
  claim every reader: Text { result.has(reader) == has_doubt(state, project, id, reader) }

  var found = Set<Text>()
  for row in state.judgments.all_with_key(it => it.work, viewer.key(id)) {
    invariant every reader: Text {
      found.has(reader) == any number: Int {
        is_doubt(state, project, number, id, reader)
          and not _rest.rows_left().has((project, number))
      }
    }

    judgment = viewer.open(row.value())
    if judgment.verdict is :unsure { found.add(judgment.reader) }
  }

  found
}
