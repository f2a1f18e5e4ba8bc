// Tokens, roles, and one connection for each station.
import tasks
import server/scenarios {
  checkpoint, close, count_files_containing, send_sigterm, start, wait, write_bytes,
}
import ../main { make_edits, send, sign_in, with_server }
import ../sample_clients { sign_in_line, token }

with scenarios

test "a client without a good token is turned away" {
  first_line =
    each("CURATOR guess", "CURATOR {token("s1")}", "STATION", "", "ADD F1 Rosaceae Rosa canina")
  with_server(() => {
    reply = write_bytes("stranger", "{first_line}\nADD F1 Rosaceae Rosa canina\n", 1s)
    expect reply.bytes() == "ERR denied\n" and reply.is_closed()
    make_edits(["ADD F1 Rosaceae Rosa canina"])
  })
}

test "a token that's nearly right is refused like any other, and no token is logged or saved" {
  secret = token("ann")
  first_line = each<List<u8>>(
    concat(["STATION {secret}"]),
    concat(["ADMIN {secret}"]),
    concat(["CURATOR {secret} {secret}"]),
    concat(["CURATOR {secret[..secret.size - 1]}"]),
    concat(["CURATOR {secret}n"]),
    concat(["CURATOR {secret.upper_ascii()}"]),
    concat(["CURATOR {secret}", [0xff]]),
  )
  with_server(() => {
    since = checkpoint()
    reply = write_bytes("stranger", concat([first_line, "\nCOUNT\n"]), 1s)
    expect reply.bytes() == "ERR denied\n" and reply.is_closed()

    sign_in("s1")
    make_edits(["ADD F1 A b c"])
    expect send("s1", "NEXT") == "OK F1 A b c = A b c"
    expect send("s1", "CURATOR {secret}") == "ERR unknown"

    // Every token begins with this text.
    expect since.places_reached(token("")).is_empty() and count_files_containing(token("")) == 0
  })
}

test "only a curator can edit the herbarium" {
  with_server(() => {
    sign_in("s1")
    expect send("s1", "ADD F1 Rosaceae Rosa canina") == "ERR denied"
    sign_in("bo")
    expect send("bo", "ADD F1 Rosaceae Rosa canina") == "OK"
  })
}

test "the server won't start with a token for two roles, or a name that isn't one word" {
  setting = each("STATIONS=s1:{token("ann")}", "STATIONS=north room:{token("s1")}")
  with_server(() => {
    send_sigterm()
    since = checkpoint()
    start([setting])
    expect since.exit_codes() == [2]
  })
}

// Restarts the server with this token for the curator bo, and returns the reply to `line`.
fn sign_in_with(secret: Str, line: Str) -> Text {
  send_sigterm()
  start(["CURATORS=bo:{secret}"])
  send("bo", line)
}

test "a token may be a phrase" {
  phrase = "correct horse battery staple"
  with_server(() => { expect sign_in_with(phrase, "CURATOR {phrase}") == "OK bo" })
}

type TokenPiece = Int where 0 <= it < 7
type TokenPieces = List<TokenPiece> where it.size <= 8

const token_pieces: List<Text> = ["a", "A", " ", ":", "=", "é", "curator"]

// The server won't start with spaces around a token, or a tab in one.
fn token_of(pieces: [TokenPiece]) -> Text {
  "<{pieces.map(piece => token_pieces[piece]).join("")}>"
}

test "any token that the server starts with signs in, and no other does" (
  pieces: TokenPieces,
  other_pieces: TokenPieces,
) {
  (secret, other) = (token_of(pieces), token_of(other_pieces))
  (before, after) = each(("CURATOR ", ""), (" curator\t ", " \r"))
  with_server(() => {
    expect sign_in_with(secret, "{before}{secret}{after}") == "OK bo"
    expect send("guest", "CURATOR {other}") == if other == secret { "OK bo" } else { "ERR denied" }
  })
}

test "a station can only be connected once at a time" {
  with_server(() => {
    replies =
      simulate(only: [], () => tasks.map(["x", "y"], twin => send(twin, sign_in_line("s1"))))
    expect replies.sorted() == ["ERR busy", "OK s1"]
    expect send("z", sign_in_line("s1")) == "ERR busy"

    for twin in ["x", "y"] { close(twin) }
    wait(10ms)
    sign_in("s1")
  })
}
