// A server for the tests that script their clients with test_peers.
import system { FakeEnv }
import server/listener
import server/saved_state
import ./access { Seats }
import ./sample_clients { curators, stations, token_list }
import ./state { database, store_options }
import ./talk
import ./waiting { new_line, Line }

pub const port_number = 7000

pub fn environment() -> FakeEnv {
  var vars = Map<Text, Text>()
  vars["CURATORS"] = token_list(curators)
  vars["STATIONS"] = token_list(stations)
  FakeEnv { vars }
}

pub fn serve() {
  tokens = access.read_tokens()
  with saved_state.Store = database.open_in("data", store_options),
      Line = new_line(),
      Seats = access.new_seats() {
    _ = database.upkeep().run(
      () => listener.serve(
        "127.0.0.1",
        port_number,
        talk.options,
        _ => {},
        connection => talk.handle_connection(edit connection, tokens),
        talk.send_goodbye,
      )
    )
  }
}
