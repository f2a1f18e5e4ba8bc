// Carries out the requests that only involve the State, and words the replies. Nothing here waits.
import ./folders { Folder, Status }
import ./names { genus_of, Key }
import ./protocol { Edit, Query }
import ./refusal { Refusal }
import ./state { State }

const page_size = 100

pub fn apply(edit state: State, change: Edit) {
  // A damaged folder stays damaged until it's repaired by its own id.
  claim every id: Text {
    if (old state).folders.row(id)?.stage is some(:finished(_, :damaged))
        and not (change is :repair(repaired) and repaired == id) {
      state.folders.row(id)?.stage == (old state).folders.row(id)?.stage
    }
  }

  match change {
    :add(id, label) => state.add_folder(id, label)
    :remove(id) => state.remove_folder(id)
    :repair(id) => state.repair_folder(id)
    :name(name) => state.spell(name)
    :synonym(name, target) => state.make_synonym(name, target)
    :accept(name) => state.accept(name)
    :set_disputed(:name(key), is_disputed) => state.set_name_disputed(key, is_disputed)
    :set_disputed(:genus(genus), is_disputed) => state.set_genus_disputed(genus, is_disputed)
    :move(genus, family) => state.move_genus(genus, family)
    :unmove(genus) => state.unmove(genus)
  }
}

pub fn answer(state: State, query: Query) -> Text {
  match query {
    :chain(key) => {
      if not state.taxonomy.has(key) { fail Refusal.missing }
      listing(state.taxonomy.chain(key).map(name => chain_line(state, name)))
    }
    :genus(genus) => {
      if not state.taxonomy.has_genus(genus) { fail Refusal.missing }
      entry = state.taxonomy.genus_entry(genus)
      disputed = if entry.is_disputed { "yes" } else { "no" }
      "OK moved={entry.moved_to?.spelling else "-"} disputed={disputed}"
    }
    :folder(id) => "OK {folder_line(state, id, state.folders.folder(id))}"
    :list(status, after) => {
      page = state.folders.list(status, after, page_size)
      listing(page.map(((id, folder)) => folder_line(state, id, folder)))
    }
    :counts => {
      counts = Status.all.map(status => "{status.name}={state.folders.count(status)}")
      "OK {counts.join(" ")}"
    }
  }
}

// Returns the reply that gives a station its folder, or none if there isn't one for it.
pub fn hand_out(edit state: State, station: Str) -> Text? {
  id = try state.hand_out(station)
  folder = state.folders.folder(id) catch _ { panic("the folder was just handed out") }
  "OK {id} {names_of(state, folder)}"
}

fn chain_line(state: State, key: Key) -> Text {
  entry = state.taxonomy.entry(key)
  var line = entry.spelling
  if entry.is_disputed { line.add(" disputed") }
  if state.taxonomy.genus_entry(genus_of(key)).is_disputed { line.add(" genus-disputed") }
  line
}

fn folder_line(state: State, id: Str, folder: Folder) -> Text {
  "{id} {folder.status().name} {folder.station() else "-"} {names_of(state, folder)}"
}

fn names_of(state: State, folder: Folder) -> Text {
  "{spelling(state, folder.label)} = {spelling(state, folder.filing.accepted)}"
}

fn listing(lines: [Text]) -> Text {
  var reply = "OK {lines.size}"
  for line in lines { reply.add("\n{line}") }
  reply
}

fn spelling(state: State, key: Key) -> Text { state.taxonomy.entry(key).spelling }
