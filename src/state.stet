// The stored data, and the edits that can be made to it. An edit runs on a draft, which is
// discarded if it fails.
import server/saved_state
import server/store
import ./folders { Folders }
import ./names { Name }

pub type State { pub readonly folders: Folders = Folders.new() }
pub State is store.Tables

pub const database = saved_state.Database<State>.new()

pub State is saved_state.Stored {
  fn rules(_before: State, _after: State, edit _tx: saved_state.Tx) {}
}

pub fn State.add_folder(edit self, id: Str, label: Name) { @folders.add(id, label.key) }
