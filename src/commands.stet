// Carries out the requests that only involve the State, and words the replies. Nothing here waits.
import ./folders { Folder }
import ./names { Key }
import ./protocol { Edit, Query }
import ./refusal { Refusal }
import ./state { State }
import ./taxonomy { Entry }

pub fn apply(edit state: State, change: Edit) {
  match change {
    :add(id, label) => state.add_folder(id, label)
    :synonym(name, target) => state.make_synonym(name, target)
    :accept(name) => state.accept(name)
    :dispute(name) => state.dispute(name)
    :settle(name) => state.settle(name)
  }
}

pub fn answer(state: State, query: Query) -> Text {
  match query {
    :chain(key) => {
      if not state.taxonomy.has(key) { fail Refusal.missing }
      listing(state.taxonomy.chain(key).map(link => chain_line(state.taxonomy.entry(link))))
    }
  }
}

// Returns the reply that gives a station its folder, or none if there isn't one for it.
pub fn hand_out(edit state: State, station: Str) -> Text? {
  id = try state.hand_out(station)
  folder = state.folders.folder(id) catch _ { panic("the folder was just handed out") }
  "OK {id} {names_of(state, folder)}"
}

fn chain_line(entry: Entry) -> Text {
  if entry.is_disputed { "{entry.spelling} disputed" } else { entry.spelling }
}

fn names_of(state: State, folder: Folder) -> Text {
  "{spelling(state, folder.label)} = {spelling(state, folder.filing.accepted)}"
}

fn listing(lines: [Text]) -> Text {
  var reply = "OK {lines.size}"
  for line in lines { reply.add("\n{line}") }
  reply
}

fn spelling(state: State, key: Key) -> Text { state.taxonomy.entry(key).spelling }
