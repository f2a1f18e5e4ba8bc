// The line of stations that are waiting for a folder. It isn't saved, and holds no folders: each
// station takes its own from the State when its turn comes.
import error
import server/listener
import server/rules
import server/saved_state
import server/waiters { Waiters }
import ./commands
import ./state { database, State }

// A station waits under two keys. This one is for the queue, which all stations share. The other is
// the station's name, for a folder that it was handed earlier and hasn't reported.
const queue_key = ""

pub shared port Line = StationLine { answer, wake }

pub type StationLine { waiters: Waiters = Waiters.new() }

pub fn new_line() -> StationLine { StationLine {} }

fn StationLine.answer(edit self, query: waiters.Query, state: State) -> waiters.Reply {
  @waiters.answer(query, key => available(state, key))
}

fn StationLine.wake(edit self, state: State) {
  @waiters.wake(queue_key, available(state, queue_key))
}

// This is never more than 1, so that the first station in line gets the first folder.
fn available(state: State, key: [u8]) -> Size {
  id = if key == queue_key {
    state.folders.first_in_queue()
  } else {
    state.folders.first_unreported(key.utf8_lossy())
  }

  if id is none { 0 } else { 1 }
}

// Call this after an edit that may have put a folder in the queue. A station whose own folder was
// released isn't woken, but looks again by itself within a second.
pub fn wake_next_station() { Line.wake(database.state()) }

type Attempt = handed_out(reply: Text) | failed(error.Error)

// Waits for a station's turn, and returns the reply that gives it a folder. Returns none if the
// time runs out or the server is stopping.
pub fn next_folder(edit connection: listener.Connection, station: Str, timeout: Duration) -> Text? {
  claim if succeeds and result is not none { take_folder returned some(:handed_out(_)) }

  attempt = try waiters.wait_in_queue(
    edit connection,
    [station, queue_key],
    timeout,
    waiters.WaitOptions { max_keys: 2 },
    query => Line.answer(query, database.state()),
    _ => take_folder(station),
  )

  match attempt {
    :handed_out(reply) => reply
    :failed(failure) => fail failure
  }
}

fn take_folder(station: Str) -> Attempt? {
  // A folder is sent only after the store has saved that it's this station's.
  claim if result is some(:handed_out(_)) { saved_state.Database.change returned _ }

  reply = database.change(
    rules.no_caller(),
    (state, _) => commands.hand_out(edit state, station),
  ) catch failure {
    return :failed(failure)
  }

  :handed_out(try reply)
}
