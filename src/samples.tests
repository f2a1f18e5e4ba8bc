// Helpers that several modules' tests share.
import ./commands
import ./protocol
import ./state { State }

// Runs a curator's request on a State, and returns the reply. As in the server, one that's refused
// changes nothing.
pub fn request(edit state: State, line: Str) -> Text {
  {
    match protocol.parse(line) {
      :query(query) => commands.answer(state, query)
      :edit_herbarium(change) => {
        var draft = copy state
        commands.apply(edit draft, change)
        state = draft
        "OK"
      }
      :next(_) | :report(_, _) => panic("that's a station's request")
    }
  } catch reason {
    "ERR {reason.name}"
  }
}

// Runs a station's request in the same way. `NEXT` doesn't wait.
pub fn station_request(edit state: State, station: Str, line: Str) -> Text {
  {
    match protocol.parse(line) {
      :next(_) => commands.hand_out(edit state, station) else "NONE"
      :report(id, outcome) => {
        var draft = copy state
        draft.report(id, station, outcome)
        state = draft
        "OK"
      }
      :query(_) | :edit_herbarium(_) => panic("that's a curator's request")
    }
  } catch reason {
    "ERR {reason.name}"
  }
}

// Runs each request in turn, and expects the reply that's beside it. The request is in the
// comparison so that a failure shows which one it was.
pub fn expect_replies(edit state: State, exchanges: [(Text, Text)]) {
  for (line, reply) in exchanges { expect (line, request(edit state, line)) == (line, reply) }
}

pub fn expect_each(edit state: State, reply: Str, lines: [Text]) {
  expect_replies(edit state, lines.map(line => (line, copy reply)))
}

pub fn make_edits(edit state: State, lines: [Text]) { expect_each(edit state, "OK", lines) }

pub fn state_after(lines: [Text]) -> State {
  var state = State.new()
  make_edits(edit state, lines)
  state
}
