// Saves a curator's edit, and decides which edits still go through when memory is nearly full.
//
// A dispute has to work then, or its folders would go out. But a full store only lets the smallest
// changes through, so edits that add data are refused before it gets that far.
import error
import server/config
import server/rules
import ./commands
import ./protocol { Edit }
import ./state { database, State }

// Enough memory to work out and save a dispute over 100 folders, each with a name of the longest
// kind. That takes about 1 MB. The rest is for the program's code, which counts against a limit as
// small as the 30 MB that test/full_memory.py tries.
const room_for_disputes = 4_500_000

// An Error needs an HTTP status, and this is the one that the store gives when it's full itself.
// The client never sees it, and gets ERR down as for any change that isn't saved.
const insufficient_storage = 507

pub fn save_edit(change: Edit) {
  has_room = config.has_memory_for_growth(room_for_disputes)
  database.change(rules.no_caller(), (state, tx) => {
    if change is :set_disputed(_, _) { tx.allow_when_full() }

    // Any other refusal comes first, so that an ADD that's sent again still gets ERR exists.
    lacks_room = not has_room and adds_data(state, change)
    commands.apply(edit state, change)
    if lacks_room {
      fail error.new(insufficient_storage, "memory is full, so nothing was saved")
    }
  })
}

fn adds_data(state: State, change: Edit) -> Bool {
  match change {
    :add(_, _) | :synonym(_, _) | :move(_, _) => true
    :name(name) => not state.taxonomy.has(name.key)
    :remove(_) | :repair(_) | :accept(_) | :unmove(_) | :set_disputed(_, _) => false
  }
}
