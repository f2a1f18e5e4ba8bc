// The line of stations that are waiting for a folder. It isn't saved, and holds no folders: each
// station takes its own from the State when its turn comes.
import error
import tasks
import server/listener
import server/rules
import server/saved_state
import server/waiters { Waiters }
import ./commands
import ./state { database, State }

// A station waits under two keys. This one is for the queue, which all stations share. The other is
// the station's name, for a folder that only it can get: one that it hasn't reported, or that has
// been repaired.
const queue_key = ""

pub shared port Line = StationLine { join, leave, ahead_of, answer, wake }

// `waiters` only tells a station when to try for a folder. It can't keep the order, because a
// station that tries at once isn't in it, and may learn a sync later that the folder has gone.
pub type StationLine {
  stations: List<Text> = [],  // In the order that they asked.
  waiters: Waiters = Waiters.new(),
}

pub fn new_line() -> StationLine { StationLine {} }

// A station holds this from its request until it has an answer.
pub unique type Place { station: Text } cleanup Line.leave(station)

fn StationLine.join(edit self, station: Str) -> Place {
  @stations.push(station)
  Place { station }
}

fn StationLine.leave(edit self, station: Str) { @stations.retain(other => other != station) }

fn StationLine.ahead_of(self, station: Str) -> List<Text> {
  position = @stations.find(station) else panic("a station joins the line before it tries")
  @stations[..position]
}

fn StationLine.answer(edit self, query: waiters.Query, state: State) -> waiters.Reply {
  line_size = @stations.size
  @waiters.answer(query, key => if has_folder(state, key) { line_size } else { 0 })
}

// Every station in line tries, so that all of their folders are saved in one sync.
fn StationLine.wake(edit self, state: State) {
  if has_folder(state, queue_key) { @waiters.wake(queue_key, @stations.size) }
  for station in @stations {
    if state.folders.has_repaired(station) { @waiters.wake(station, @stations.size) }
  }
}

fn has_folder(state: State, key: [u8]) -> Bool {
  if key == queue_key {
    state.folders.first_in_queue() is not none
  } else {
    station = key.utf8_lossy()
    state.folders.has_unreported(station) or state.folders.has_repaired(station)
  }
}

// Call this after an edit that may have put a folder in the queue. A station whose unreported
// folder was released isn't woken, but looks again by itself within a second.
pub fn wake_stations() { Line.wake(database.state()) }

type Attempt = handed_out(reply: Text) | failed(error.Error)

// Waits for a station's turn, and returns the reply that gives it a folder. Returns none if the
// time runs out with no folder for it, or the server is stopping.
pub fn next_folder(edit connection: listener.Connection, station: Str, timeout: Duration) -> Text? {
  claim if succeeds and result is not none { take_folder returned some(:handed_out(_)) }

  // A station that doesn't read its replies has to wait here, where it can't hold up the line.
  connection.flush()
  _place = Line.join(station)
  var time_left = timeout
  loop {
    attempt = waiters.wait_in_queue(
      edit connection,
      [station, queue_key],
      time_left,
      waiters.WaitOptions { max_keys: 2 },
      query => Line.answer(query, database.state()),
      _ => take_folder(station),
    )

    match attempt {
      some(:handed_out(reply)) => return reply
      some(:failed(failure)) => fail failure
      none => time_left = 0s
    }

    // If folders are left, the stations ahead are about to take theirs, and may leave one over.
    if listener.is_stopping() or database.state().folders.first_for(station) is none { return none }
    if tasks.sleep(1ms) is not :woke { return none }
  }
}

fn take_folder(station: Str) -> Attempt? {
  // A folder is sent only after the store has saved that it's this station's.
  claim if result is some(:handed_out(_)) { saved_state.Database.change returned _ }

  ahead = Line.ahead_of(station)
  reply = database.change(rules.no_caller(), (state, _) => {
    if has_turn(state, station, ahead) { commands.hand_out(edit state, station) } else { none }
  }) catch failure {
    return :failed(failure)
  }

  :handed_out(try reply)
}

// A station can always have its own folder again, whether it's unreported or repaired, but gets a
// new one only when each station ahead of it has one. Ask this of the draft, since the saved State
// may be several changes behind.
fn has_turn(state: State, station: Str, ahead: [Text]) -> Bool {
  state.folders.has_unreported(station)
    or state.folders.is_repaired_next(station)
    or ahead.all(other => state.folders.has_unreported(other))
}
