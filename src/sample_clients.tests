// The curators and stations that every test's server knows.

pub const curators: List<Text> = ["ann", "bo"]
pub const stations: List<Text> = ["s1", "s2", "s3"]

pub fn token(name: Str) -> Text { "the-secret-token-of-{name}" }

// Returns the value of CURATORS or STATIONS that lets these clients in.
pub fn token_list(names: [Text]) -> Text { names.map(name => "{name}:{token(name)}").join(",") }

// Returns the first line of a client's connection, without its newline.
pub fn sign_in_line(name: Str) -> Text {
  role = if stations.has(name) { "STATION" } else { "CURATOR" }
  "{role} {token(name)}"
}
