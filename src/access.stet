// Who is on a connection. Every client signs in with a token, as a curator or as a station.
import net
import server/auth_throttle
import server/config
import ./refusal { Refusal }

pub type Role = curator | station

pub data Client { role: Role, name: Text }

pub type Tokens { curators: config.Tokens, stations: config.Tokens }

pub fn read_tokens() -> Tokens {
  curators = config.tokens_from_env("CURATORS")
  stations = config.tokens_from_env("STATIONS")
  if curators.overlaps(stations) {
    fail config.exit_error(2, "CURATORS and STATIONS can't share a token")
  }

  // A reply shows a name as one word.
  if not (curators.names() + stations.names()).all(name => is_word(name)) {
    fail config.exit_error(
      2,
      "a name in CURATORS or STATIONS has to be printable ASCII, with no spaces",
    )
  }

  Tokens { curators, stations }
}

fn is_word(name: Str) -> Bool {
  not name.is_empty() and name.bytes.all(byte => byte is '!'..='~')
}

pub fn Tokens.has_station(self, name: Str) -> Bool { @stations.has(name) }

pub fn Tokens.identify(self, socket: net.Conn, role: Role, token: Str) -> Client {
  tokens = match role {
    :curator => @curators
    :station => @stations
  }

  match auth_throttle.verify_token_text(socket, token, tokens) {
    :valid(name) => Client { role, name }
    :invalid => fail Refusal.denied
    :try_later => fail Refusal.busy
  }
}

pub fn Client.check_role(self, role: Role) {
  if @role != role { fail Refusal.denied }
}

// ## One connection for each station
// A station is sent its folder again until it reports it. So if two machines were set up with the
// same token, and both were let in, they would photograph the same folder.

pub shared port Seats = SeatedStations { occupy, vacate }

pub type SeatedStations { names: Set<Text> = Set() }

pub fn new_seats() -> SeatedStations { SeatedStations {} }

// A station's connection holds this until it ends.
pub unique type Seat { station: Text } cleanup Seats.vacate(station)

fn SeatedStations.occupy(edit self, station: Str) -> Seat? {
  if @names.add(station) { Seat { station } } else { none }
}

fn SeatedStations.vacate(edit self, station: Str) { @names.swap_remove(station) }
