// These tests run the real main on a simulated network, disk and clock.
import runtime
import tasks
import server/scenarios {
  checkpoint, close, count_files_containing, kill, power_loss, send_sigterm, set_disk_fault, start,
  wait, write_bytes, write_file,
}
import ./model { opening_steps, Model, Outcome, Plant, Station, Step }
import ./sample_clients { curators, sign_in_line, stations, token, token_list }

with scenarios

// Runs `scenario` with the curator ann signed in, on a connection of that name.
fn with_server(scenario: fn()) {
  curator_tokens = "CURATORS={token_list(curators)}"
  station_tokens = "STATIONS={token_list(stations)}"
  scenarios.run(
    main,
    settings: ["--listen", "127.0.0.1:8090", curator_tokens, station_tokens],
    () => {
      sign_in("ann")
      scenario()
    },
  )
}

// Signs in on a new connection, which takes the client's name.
fn sign_in(name: Str) { expect send(name, sign_in_line(name)) == "OK {name}" }

fn sign_in_all(names: [Text]) {
  for name in names { sign_in(name) }
}

fn reconnect(name: Str) {
  close(name)
  sign_in(name)
}

type Stop = crash | power_failure | shutdown

// Stops the server and starts it again, and reconnects these clients.
fn restart(stop: Stop, clients: [Text]) {
  match stop {
    :crash => kill()
    :power_failure => power_loss()
    :shutdown => send_sigterm()
  }

  start([])
  for name in clients { reconnect(name) }
}

// Shuts the server down and starts it with these settings changed, and with ann signed in.
fn restart_with(settings: [Text]) {
  start(settings)
  reconnect("ann")
}

// Sends a request on the named connection, which stays open. Returns the reply, which is empty if
// there wasn't one.
fn send(connection: Str, request: Str) -> Text {
  write_bytes(connection, "{request}\n", 2s).bytes().utf8_lossy().trim_end()
}

// Sends a request that won't be answered yet, and goes on without its reply.
fn send_ahead(connection: Str, request: Str) {
  expect write_bytes(connection, "{request}\n", 50ms).bytes().is_empty()
}

fn receive(connection: Str) -> Text {
  write_bytes(connection, "", 2s).bytes().utf8_lossy().trim_end()
}

// Sends each request in turn, and expects the reply that's beside it. The request is in the
// comparison so that a failure shows which one it was.
fn expect_replies(connection: Str, exchanges: [(Text, Text)]) {
  for (request, reply) in exchanges {
    expect (request, send(connection, request)) == (request, reply)
  }
}

fn expect_each(connection: Str, reply: Str, requests: [Text]) {
  expect_replies(connection, requests.map(request => (request, copy reply)))
}

fn make_edits(requests: [Text]) { expect_each("ann", "OK", requests) }

// Has s1 take its next folder, which has to be this one.
fn take_folder(id: Str) { expect send("s1", "NEXT 0").starts_with("OK {id} ") }

fn image(id: Str) {
  take_folder(id)
  expect send("s1", "IMAGED {id}") == "OK"
}

fn damage(id: Str) {
  take_folder(id)
  expect send("s1", "DAMAGED {id}") == "OK"
}

test "a folder is added once, and is still there after a power failure" {
  with_server(() => {
    make_edits(["ADD F1 Rosaceae Rosa canina"])
    expect send("ann", "add F1 Poaceae Poa annua") == "ERR exists"

    restart(:power_failure, ["ann"])
    expect send("ann", "ADD F1 Rosaceae Rosa canina") == "ERR exists"
  })
}

test "a malformed request is refused, and the connection stays open" {
  with_server(() => {
    expect_each("ann", "ERR bad", ["ADD", "ADD F1 Rosa canina", "ADD F=1 Rosaceae Rosa canina"])
  })
}

test "a line that isn't a command closes the connection, and the lines after it aren't run" {
  (line, answer) = each(("EHLO", "ERR unknown\n"), ("a".repeat(2_000), "ERR long\n"))
  with_server(() => {
    sign_in("bo")
    reply = write_bytes("bo", "{line}\nADD F1 Rosaceae Rosa canina\n", 1s)
    expect reply.bytes() == answer and reply.is_closed()
    make_edits(["ADD F1 Rosaceae Rosa canina"])
  })
}

test "a client without a good token is turned away" {
  first_line =
    each("CURATOR guess", "CURATOR {token("s1")}", "STATION", "", "ADD F1 Rosaceae Rosa canina")
  with_server(() => {
    reply = write_bytes("stranger", "{first_line}\nADD F1 Rosaceae Rosa canina\n", 1s)
    expect reply.bytes() == "ERR denied\n" and reply.is_closed()
    make_edits(["ADD F1 Rosaceae Rosa canina"])
  })
}

test "a token that's nearly right is refused like any other, and no token is logged or saved" {
  secret = token("ann")
  first_line = each<List<u8>>(
    concat(["STATION {secret}"]),
    concat(["ADMIN {secret}"]),
    concat(["CURATOR {secret} {secret}"]),
    concat(["CURATOR {secret[..secret.size - 1]}"]),
    concat(["CURATOR {secret}n"]),
    concat(["CURATOR {secret.upper_ascii()}"]),
    concat(["CURATOR {secret}", [0xff]]),
  )
  with_server(() => {
    since = checkpoint()
    reply = write_bytes("stranger", concat([first_line, "\nCOUNT\n"]), 1s)
    expect reply.bytes() == "ERR denied\n" and reply.is_closed()

    sign_in("s1")
    make_edits(["ADD F1 A b c"])
    expect send("s1", "NEXT") == "OK F1 A b c = A b c"
    expect send("s1", "CURATOR {secret}") == "ERR unknown"

    // Every token begins with this text.
    expect since.places_reached(token("")).is_empty() and count_files_containing(token("")) == 0
  })
}

test "only a curator can edit the herbarium" {
  with_server(() => {
    sign_in("s1")
    expect send("s1", "ADD F1 Rosaceae Rosa canina") == "ERR denied"
    sign_in("bo")
    expect send("bo", "ADD F1 Rosaceae Rosa canina") == "OK"
  })
}

test "a name that's malformed, or comes from a station, isn't recorded" {
  with_server(() => {
    expect_each("ann", "ERR bad", ["NAME", "NAME Poaceae Poa", "NAME Poaceae Poa annua L."])

    sign_in("s1")
    expect_each("s1", "ERR denied", ["NAME Poaceae Poa annua", "DISPUTE Poaceae Poa annua"])

    expect send("ann", "CHAIN Poaceae Poa annua") == "ERR missing"
  })
}

test "the server won't start with a token for two roles, or a name that isn't one word" {
  setting = each("STATIONS=s1:{token("ann")}", "STATIONS=north room:{token("s1")}")
  with_server(() => {
    send_sigterm()
    since = checkpoint()
    start([setting])
    expect since.exit_codes() == [2]
  })
}

// Restarts the server with this token for the curator bo, and returns the reply to `line`.
fn sign_in_with(secret: Str, line: Str) -> Text {
  send_sigterm()
  start(["CURATORS=bo:{secret}"])
  send("bo", line)
}

test "a token may be a phrase" {
  phrase = "correct horse battery staple"
  with_server(() => { expect sign_in_with(phrase, "CURATOR {phrase}") == "OK bo" })
}

type TokenPiece = Int where 0 <= it < 7
type TokenPieces = List<TokenPiece> where it.size <= 8

const token_pieces: List<Text> = ["a", "A", " ", ":", "=", "é", "curator"]

// The server won't start with spaces around a token, or a tab in one.
fn token_of(pieces: [TokenPiece]) -> Text {
  "<{pieces.map(piece => token_pieces[piece]).join("")}>"
}

test "any token that the server starts with signs in, and no other does" (
  pieces: TokenPieces,
  other_pieces: TokenPieces,
) {
  (secret, other) = (token_of(pieces), token_of(other_pieces))
  (before, after) = each(("CURATOR ", ""), (" curator\t ", " \r"))
  with_server(() => {
    expect sign_in_with(secret, "{before}{secret}{after}") == "OK bo"
    expect send("guest", "CURATOR {other}") == if other == secret { "OK bo" } else { "ERR denied" }
  })
}

test "when two curators link two names in opposite ways at once, one is refused" {
  with_server(() => {
    sign_in("bo")
    (first, second) = simulate(
      only: [],
      () => tasks.all(
        () => send("ann", "SYNONYM Rosaceae Rosa alba = Rosaceae Rosa canina"),
        () => send("bo", "SYNONYM Rosaceae Rosa canina = Rosaceae Rosa alba"),
      ),
    )
    expect [first, second].sorted() == ["ERR cycle", "OK"]
  })
}

test "a refused edit doesn't leave its names behind" {
  with_server(() => {
    expect send("ann", "SYNONYM Rosaceae Rosa alba = Rosaceae Rosa ×alba") == "ERR cycle"
    expect send("ann", "CHAIN Rosaceae Rosa alba") == "ERR missing"
  })
}

test "a station is told the name on its folder and the accepted one, even after a power failure" {
  with_server(() => {
    make_edits([
      "ADD F1 Aceraceae Acer rubrum",
      "SYNONYM Aceraceae Acer rubrum = Sapindaceae Acer rubrum",
    ])
    expect_each("ann", "ERR denied", ["NEXT", "IMAGED F1"])
    sign_in("s1")
    expect send("s1", "NEXT") == "OK F1 Aceraceae Acer rubrum = Sapindaceae Acer rubrum"

    restart(:power_failure, ["s1"])
    sign_in("s2")
    expect send("s2", "NEXT 0") == "NONE"
    expect send("s1", "NEXT") == "OK F1 Aceraceae Acer rubrum = Sapindaceae Acer rubrum"
    expect send("s1", "IMAGED F1") == "OK"
    expect send("s1", "NEXT 0") == "NONE"
  })
}

test "a mistyped dispute is refused, and records nothing" {
  with_server(() => {
    sign_in("s1")
    make_edits(["ADD F1 Asteraceae Aster laevis"])
    expect send("ann", "DISPUTE Asteraceae Aster levis") == "ERR missing"
    expect send("ann", "CHAIN Asteraceae Aster levis") == "ERR missing"

    make_edits(["DISPUTE asteraceae ASTER laevis"])
    expect send("s1", "NEXT 0") == "NONE"
    expect send("ann", "FOLDER F1")
      == "OK F1 held - Asteraceae Aster laevis = Asteraceae Aster laevis"
  })
}

test "a dispute that races with its name's first folder gets OK only if it holds that folder" {
  with_server(() => {
    sign_in("bo")
    (added, disputed) = simulate(
      only: [],
      () => tasks.all(() => send("ann", "ADD F1 A b c"), () => send("bo", "DISPUTE A b c")),
    )
    expect added == "OK" and disputed is "OK" | "ERR missing"
    status = if disputed == "OK" { "held" } else { "waiting" }
    expect send("ann", "FOLDER F1") == "OK F1 {status} - A b c = A b c"
  })
}

test "a new spelling shows on a folder that's out or reported, and is kept through a restart" {
  (capitals, respelled) = ("LAMIACEAE MENTHA PIPERITA", "Lamiaceae Mentha ×piperita")
  stop = each(Stop.all)
  with_server(() => {
    sign_in_all(["s1", "s2"])
    make_edits(["ADD F1 {capitals}"])
    expect send("s1", "NEXT 0") == "OK F1 {capitals} = {capitals}"
    make_edits(["NAME Lamiaceae Mentha x piperita"])
    expect send("s1", "NEXT 0") == "OK F1 {respelled} = {respelled}"
    expect send("s1", "IMAGED F1") == "OK"
    make_edits(["ADD F2 lamiaceae mentha piperita"])

    restart(stop, ["ann", "s1", "s2"])
    expect send("ann", "FOLDER F1") == "OK F1 imaged s1 {respelled} = {respelled}"
  })
}

test "a name can be recorded and disputed before its folders, while a station waits" {
  with_server(() => {
    sign_in("s1")
    send_ahead("s1", "NEXT 2")
    make_edits([
      "NAME Rosaceae Rubus idaeus",
      "DISPUTE Rosaceae Rubus idaeus",
      "ADD F1 ROSACEAE RUBUS IDAEUS",
    ])

    expect receive("s1") == "NONE"
    make_edits(["SETTLE Rosaceae Rubus idaeus"])
    expect send("s1", "NEXT 0") == "OK F1 Rosaceae Rubus idaeus = Rosaceae Rubus idaeus"
  })
}

test "when a name is respelled and disputed at once, neither edit undoes the other" {
  with_server(() => {
    make_edits(["ADD F1 a b c"])
    sign_in_all(["bo", "s1"])
    replies = simulate(
      only: [],
      () => tasks.all(() => send("ann", "NAME A b x c"), () => send("bo", "DISPUTE A B C")),
    )
    expect replies == ("OK", "OK")
    expect send("ann", "CHAIN a b c") == "OK 1\nA b ×c disputed"
    expect send("s1", "NEXT 0") == "NONE"
  })
}

test "stations that ask at once never get the same folder" {
  with_server(() => {
    make_edits(["ADD F1 A b c", "ADD F2 A b c"])
    sign_in_all(stations)
    replies = simulate(only: [], () => tasks.map(stations, station => send(station, "NEXT 1")))
    expect replies.sorted() == ["NONE", "OK F1 A b c = A b c", "OK F2 A b c = A b c"]
  })
}

test "a folder that's removed as a station asks for it is either sent or gone, and never both" {
  with_server(() => {
    make_edits(["ADD F1 A b c"])
    sign_in("s1")
    replies = simulate(
      only: [],
      () => tasks.all(() => send("ann", "REMOVE F1"), () => send("s1", "NEXT 1")),
    )
    folder = send("ann", "FOLDER F1")
    was_sent =
      replies == ("ERR taken", "OK F1 A b c = A b c") and folder.starts_with("OK F1 out s1")
    was_removed = replies == ("OK", "NONE") and folder == "ERR missing"
    expect was_sent or was_removed
  })
}

test "a dispute that's being saved already holds back its folders from a station that asks" {
  subject = each("A a a", "A a")
  with_server(() => {
    make_edits(["ADD F1 A a a", "ADD F2 B b b"])
    sign_in("s1")

    // Until the dispute is on disk, the State that a waiting station looks at still has F1 first.
    set_disk_fault(:slow(1s))
    expect write_bytes("ann", "DISPUTE {subject}\n", 100ms).bytes().is_empty()
    expect write_bytes("s1", "NEXT\n", 10s).bytes() == "OK F2 B b b = B b b\n"
    expect receive("ann") == "OK"
  })
}

test "a request that's repeated while the first is being saved isn't confirmed early" {
  request = each("SETTLE A a a", "NAME A A A", "NAME B b b")
  with_server(() => {
    make_edits(["NAME A a a", "DISPUTE A a a"])
    sign_in("bo")
    set_disk_fault(:slow(1s))

    // The second finds nothing left to change, but a power failure could still undo the first.
    for curator in curators {
      expect write_bytes(curator, "{request}\n", 100ms).bytes().is_empty()
    }

    for curator in curators { expect receive(curator) == "OK" }
  })
}

test "a station waits for as long as it takes, or as long as it asks" {
  with_server(() => {
    sign_in_all(["s1", "s2"])
    expect send("s1", "NEXT") == "" and send("s2", "NEXT 30") == ""
    wait(25s)
    expect receive("s2") == ""
    wait(5m)
    expect receive("s2") == "NONE"
    expect send("s2", "NEXT -1") == "ERR bad"

    make_edits(["ADD F1 A b c"])
    expect receive("s1") == "OK F1 A b c = A b c"
  })
}

test "a waiting station gets its own folder back when its dispute is closed" {
  subject = each("A b c", "A b")
  with_server(() => {
    sign_in_all(["s1", "s2"])
    make_edits(["ADD F1 A b c"])
    expect send("s1", "NEXT") == "OK F1 A b c = A b c"
    make_edits(["DISPUTE {subject}"])
    expect send("s2", "NEXT") == "" and send("s1", "NEXT") == ""

    make_edits(["SETTLE {subject}"])
    expect receive("s1") == "OK F1 A b c = A b c" and receive("s2") == ""
  })
}

// A waiter looks for a shutdown once a second.
test "a shutdown ends a station's wait" {
  with_server(() => {
    sign_in("s1")
    expect send("s1", "NEXT") == ""
    since = checkpoint()
    send_sigterm()
    expect since.exit_codes() == [0] and checkpoint().at - since.at < 1200
    expect receive("s1") == "NONE"
  })
}

test "a station can only be connected once at a time" {
  with_server(() => {
    replies =
      simulate(only: [], () => tasks.map(["x", "y"], twin => send(twin, sign_in_line("s1"))))
    expect replies.sorted() == ["ERR busy", "OK s1"]
    expect send("z", sign_in_line("s1")) == "ERR busy"

    for twin in ["x", "y"] { close(twin) }
    wait(10ms)
    sign_in("s1")
  })
}

// ## Genera

test "a disputed genus holds back its folders, and a waiting station gets one when it's settled" {
  with_server(() => {
    sign_in("s1")
    make_edits([
      "ADD F1 Asteraceae Aster laevis",
      "SYNONYM Asteraceae Aster laevis = Asteraceae Symphyotrichum laeve",
      "ADD F2 Asteraceae Symphyotrichum laeve",
      "DISPUTE Asteraceae Aster",
      "ADD F3 Asteraceae Aster amellus",
      "DISPUTE Asteraceae Aster amellus",
    ])
    expect send("ann", "CHAIN Asteraceae Aster amellus")
      == "OK 1\nAsteraceae Aster amellus disputed genus-disputed"
    expect send("s1", "NEXT 0")
      == "OK F2 Asteraceae Symphyotrichum laeve = Asteraceae Symphyotrichum laeve"
    expect send("s1", "IMAGED F2") == "OK"

    send_ahead("s1", "NEXT 5")
    make_edits(["SETTLE Asteraceae Aster laevis"])
    expect receive("s1") == ""
    make_edits(["SETTLE Asteraceae Aster"])
    expect receive("s1") == "OK F1 Asteraceae Aster laevis = Asteraceae Symphyotrichum laeve"
    expect send("ann", "COUNT") == "OK waiting=0 held=1 out=1 imaged=1 damaged=0"
  })
}

test "a moved genus's folders go out under its new family, whenever they were added" {
  stop = each(Stop.all)
  with_server(() => {
    sign_in_all(["s1", "s2"])
    make_edits([
      "ADD F1 Aceraceae Acer rubrum",
      "ADD F2 Betulaceae Betula nana",
      "ADD F3 Sapindaceae Acer negundo",
      "MOVE aceraceae ACER = Sapindaceae",
      "ADD F4 Aceraceae Acer x freemanii",
    ])
    restart(stop, ["ann", "s1", "s2"])
    make_edits(["ADD F5 Aceraceae Acer campestre"])

    for (id, names) in [
      ("F2", "Betulaceae Betula nana = Betulaceae Betula nana"),
      ("F5", "Aceraceae Acer campestre = Sapindaceae Acer campestre"),
      ("F4", "Aceraceae Acer ×freemanii = Sapindaceae Acer ×freemanii"),
      ("F3", "Sapindaceae Acer negundo = Sapindaceae Acer negundo"),
      ("F1", "Aceraceae Acer rubrum = Sapindaceae Acer rubrum"),
    ] {
      expect send("s1", "NEXT") == "OK {id} {names}"
      expect send("s1", "IMAGED {id}") == "OK"
    }
  })
}

test "a dispute about a genus's new family holds its folders until the move ends" {
  stop = each(Stop.all)
  rubrum = "OK F1 Aceraceae Acer rubrum = Aceraceae Acer rubrum"
  with_server(() => {
    sign_in_all(["s1", "s2"])
    make_edits(["ADD F1 Aceraceae Acer rubrum"])
    expect send("s1", "NEXT 0") == rubrum
    make_edits([
      "MOVE Aceraceae Acer = Sapindaceae",
      "DISPUTE Sapindaceae Acer",
      "ADD F2 Aceraceae Acer negundo",
    ])

    restart(stop, ["ann", "s1", "s2"])
    expect send("s1", "NEXT 0") == "NONE"
    expect send("ann", "FOLDER F2")
      == "OK F2 held - Aceraceae Acer negundo = Sapindaceae Acer negundo"
    make_edits(["UNMOVE Aceraceae Acer"])
    expect send("s1", "NEXT 0") == rubrum
    expect send("ann", "GENUS Sapindaceae Acer") == "OK moved=- disputed=yes"
  })
}

test "a request about a genus is refused if it's malformed, a station's edit, or about none" {
  with_server(() => {
    make_edits(["ADD F1 Poaceae Poa annua"])
    expect_each("ann", "ERR missing", [
      "DISPUTE Poaceae Pao",
      "SETTLE Poa annua",
      "MOVE Gramineae Poa = Poaceae",
      "MOVE Gramineae Poa = Gramineae",
      "UNMOVE Gramineae Poa",
      "GENUS Gramineae Poa",
    ])

    sign_in("s1")
    malformed: List<Text> = [
      "MOVE Poaceae Poa = Gramineae Poa",
      "MOVE Poaceae Poa annua = Gramineae",
      "MOVE Poaceae Poa = x",
      "MOVE Poaceae Poa Gramineae",
      "UNMOVE Poaceae Poa annua",
      "GENUS Poaceae",
      "DISPUTE Poaceae",
      "DISPUTE Poaceae Poa x",
      "NAME Poaceae Poa",
    ]
    for client in ["ann", "s1"] { expect_each(client, "ERR bad", malformed) }

    expect_each("s1", "ERR denied", [
      "MOVE Poaceae Poa = Gramineae",
      "UNMOVE Poaceae Poa",
      "DISPUTE Poaceae Poa",
      "SETTLE Poa annua",
    ])

    expect send("s1", "GENUS Poaceae Poa") == "OK moved=- disputed=no"
  })
}

test "a move to a family with no letter is refused, and leaves the move that was there" {
  with_server(() => {
    make_edits(["ADD F1 Aceraceae Acer rubrum", "MOVE Aceraceae Acer = Sapindaceae"])
    for family in ["-", "x -", "12."] {
      expect send("ann", "MOVE Aceraceae Acer = {family}") == "ERR bad"
    }

    expect send("ann", "GENUS Aceraceae Acer") == "OK moved=Sapindaceae disputed=no"
    make_edits(["MOVE Aceraceae Acer = Indet.", "ADD F2 Poaceae Poa -"])
  })
}

test "when two curators' edits would make a loop with a move, one is refused" {
  other = each("MOVE B g = A", "SYNONYM B g a = A g a")
  with_server(() => {
    make_edits(["NAME A g a", "NAME B g a"])
    sign_in("bo")
    (first, second) = simulate(
      only: [],
      () => tasks.all(() => send("ann", "MOVE A g = B"), () => send("bo", other)),
    )
    expect [first, second].sorted() == ["ERR cycle", "OK"]
  })
}

test "a folder that's added as its genus is moved or disputed doesn't miss either" {
  (request, shown) = each(
    ("MOVE A g = B", "waiting - A g new = B g new"),
    ("DISPUTE A g", "held - A g new = A g new"),
  )
  with_server(() => {
    make_edits(["NAME A g a"])
    sign_in("bo")
    replies = simulate(
      only: [],
      () => tasks.all(() => send("ann", request), () => send("bo", "ADD F1 A g new")),
    )
    expect replies == ("OK", "OK") and send("ann", "FOLDER F1") == "OK F1 {shown}"
  })
}

// ## Repairs

test "a repair is kept through a restart, and the folder is then imaged under its own id" {
  canina = "Rosaceae Rosa canina = Rosaceae Rosa canina"
  stop = each(Stop.all)
  with_server(() => {
    sign_in_all(["s1", "s2"])
    make_edits(["ADD F1 Rosaceae Rosa canina"])
    damage("F1")
    make_edits(["REPAIRED F1"])

    restart(stop, ["ann", "s1", "s2"])
    expect send("ann", "FOLDER F1") == "OK F1 waiting s1 {canina}"
    expect send("ann", "LIST damaged") == "OK 0"
    expect send("s2", "NEXT 0") == "NONE"
    expect send("s1", "NEXT 0") == "OK F1 {canina}"
    expect send("s1", "IMAGED F1") == "OK"
    expect send("s1", "NEXT 0") == "NONE"
    expect send("ann", "COUNT") == "OK waiting=0 held=0 out=0 imaged=1 damaged=0"
  })
}

test "a repaired folder waits for its station to report the one it has, and follows a move" {
  with_server(() => {
    sign_in("s1")
    make_edits([
      "ADD F1 Aceraceae Acer rubrum",
      "ADD F2 Betulaceae Betula nana",
      "ADD F3 Rosaceae Rosa canina",
    ])
    damage("F1")
    take_folder("F2")
    make_edits(["REPAIRED F1"])
    image("F2")

    make_edits(["MOVE Aceraceae Acer = Sapindaceae"])
    image("F3")
    expect send("s1", "NEXT 0") == "OK F1 Aceraceae Acer rubrum = Sapindaceae Acer rubrum"
  })
}

test "a dispute holds back a repaired folder, and its waiting station gets it when that's settled" {
  laevis = "Asteraceae Aster laevis = Asteraceae Aster laevis"
  with_server(() => {
    sign_in("s1")
    make_edits(["ADD F1 Asteraceae Aster laevis"])
    damage("F1")
    make_edits(["DISPUTE Asteraceae Aster", "REPAIRED F1"])
    expect send("s1", "NEXT 0") == "NONE"
    expect send("ann", "LIST held") == "OK 1\nF1 held s1 {laevis}"

    send_ahead("s1", "NEXT 5")
    make_edits(["SETTLE Asteraceae Aster"])
    expect receive("s1") == "OK F1 {laevis}"
  })
}

test "a folder can be damaged and repaired again, and a repeated report doesn't undo a repair" {
  annua = "OK F1 Poaceae Poa annua = Poaceae Poa annua"
  with_server(() => {
    sign_in("s1")
    make_edits(["ADD F1 Poaceae Poa annua"])
    damage("F1")
    send_ahead("s1", "NEXT 5")
    make_edits(["REPAIRED F1"])
    expect receive("s1") == annua

    expect_replies("s1", [("DAMAGED F1", "OK"), ("NEXT 0", "NONE")])
    make_edits(["REPAIRED F1"])
    expect_replies("s1", [("DAMAGED F1", "OK"), ("IMAGED F1", "ERR reported")])
    expect send("ann", "COUNT") == "OK waiting=1 held=0 out=0 imaged=0 damaged=0"
    expect_replies("s1", [("NEXT 0", annua), ("IMAGED F1", "OK")])
  })
}

test "a repair is refused if it's malformed, a station's, or about a folder that isn't damaged" {
  with_server(() => {
    sign_in("s1")
    make_edits(["ADD F1 Poaceae Poa annua"])
    for client in ["ann", "s1"] {
      expect_each(client, "ERR bad", ["REPAIRED", "REPAIRED F1 F2"])
    }

    expect send("s1", "REPAIRED f1") == "ERR denied"
    expect send("ann", "REPAIRED f1") == "ERR missing"
    expect send("ann", "REPAIRED F1") == "ERR undamaged"

    damage("F1")
    expect send("s1", "REPAIRED F1") == "ERR denied"
    make_edits(["REPAIRED F1"])
    expect send("ann", "REPAIRED F1") == "ERR undamaged"
    take_folder("F1")
    expect send("ann", "REPAIRED F1") == "ERR undamaged"
    expect send("s1", "IMAGED F1") == "OK"
    expect send("ann", "REPAIRED F1") == "ERR undamaged"
  })
}

test "of two repairs at once one is refused, and a report that's repeated then undoes neither" {
  with_server(() => {
    sign_in_all(["bo", "s1"])
    make_edits(["ADD F1 A b c"])
    damage("F1")
    (first, second, report) = simulate(
      only: [],
      () => tasks.all(
        () => send("ann", "REPAIRED F1"),
        () => send("bo", "REPAIRED F1"),
        () => send("s1", "DAMAGED F1"),
      ),
    )
    expect [first, second].sorted() == ["ERR undamaged", "OK"] and report == "OK"
    expect send("ann", "FOLDER F1") == "OK F1 waiting s1 A b c = A b c"
  })
}

test "stations that ask at once get their own repaired folders, and the new one goes to the other" {
  with_server(() => {
    sign_in_all(stations)
    make_edits(["ADD F1 A b c", "ADD F2 A b c", "ADD F3 A b c"])
    damage("F1")
    expect send("s2", "NEXT 0") == "OK F2 A b c = A b c" and send("s2", "DAMAGED F2") == "OK"
    make_edits(["REPAIRED F1", "REPAIRED F2"])
    replies = simulate(only: [], () => tasks.map(stations, station => send(station, "NEXT 0")))
    expect replies == [1, 2, 3].map(number => "OK F{number} A b c = A b c")
  })
}

// ## Stranded folders

// Restarts the server with just these stations, and returns what it logs about stranded folders.
fn restart_with_stations(names: [Text]) -> List<Text> {
  since = checkpoint()
  restart_with(["STATIONS={token_list(names)}"])
  since.log_lines().filter(line => line.contains("stranded"))
}

test "the log says when renaming a station strands its folders, and the old name frees them" {
  with_server(() => {
    sign_in("s1")
    for number in 1..=3 { make_edits(["ADD F{number} Poaceae Poa annua"]) }
    image("F1")
    damage("F2")
    take_folder("F3")
    make_edits(["REPAIRED F2"])

    expect restart_with_stations(["S1"]) == ["stranded station=s1 folders=2"]
    expect send("S1", "STATION {token("S1")}") == "OK S1"
    expect send("S1", "NEXT 0") == "NONE" and send("S1", "IMAGED F3") == "ERR unsent"

    expect restart_with_stations(["s1"]).is_empty()
    reconnect("s1")
    for id in ["F3", "F2"] { image(id) }

    expect restart_with_stations(["S1"]).is_empty()
  })
}

test "the log shows a stranded station's name as it was given, even if a curator now has it" {
  name = each("bo", "north@kew", "a=b\\c", "n".repeat(255))
  with_server(() => {
    restart_with(["STATIONS={name}:{token("s1")}"])
    make_edits(["ADD F1 A b c"])
    expect send("s1", "STATION {token("s1")}") == "OK {name}"
    expect send("s1", "NEXT 0") == "OK F1 A b c = A b c"
    expect restart_with_stations(["s1"]) == ["stranded station={name} folders=1"]
  })
}

// ## Look-alike letters

const mixed_canina = "Rosaceae Rosa \u{441}\u{430}nina"  // Its "ca" is Cyrillic.
const cyrillic_poa = "\u{420}\u{43e}\u{430}"

test "a name that mixes Latin letters with Greek or Cyrillic ones is refused" {
  with_server(() => {
    make_edits(["ADD F1 Rosaceae Rosa canina"])
    expect_each("ann", "ERR bad", [
      "ADD F2 {mixed_canina}",
      "ADD F2 Poaceae {cyrillic_poa} annua",
      "NAME Rosaceae R\u{3bf}sa canina",
      "SYNONYM Rosaceae Rosa canina = {mixed_canina}",
      "MOVE Rosaceae Rosa = {cyrillic_poa}",
    ])

    expect send("ann", "CHAIN {mixed_canina}") == "ERR missing"
    make_edits([
      "ADD F2 Isoetaceae Isoëtes lacustris",
      "ADD F3 {cyrillic_poa} {cyrillic_poa} x {cyrillic_poa}",
    ])
    expect send("ann", "COUNT") == "OK waiting=3 held=0 out=0 imaged=0 damaged=0"
  })
}

// ## Old data
// Each folder in old_data/ is what an earlier version saved, less the zeros that padded its log.

fn with_old_data(files: [(Str, [u8])], scenario: fn()) {
  with_server(() => {
    send_sigterm()
    for (file, contents) in files { write_file("old/{file}", contents) }
    restart_with(["--listen", "127.0.0.1:8090", "--data", "old"])
    scenario()
  })
}

// Before there was NAME, DISPUTE recorded names. This is from `DISPUTE Rosaceae Rosa alba` alone.
const before_name_command = embed "old_data/before_name_command/"

test "a name that an earlier version recorded by a dispute alone is known, and still disputed" {
  with_old_data(before_name_command, () => {
    sign_in("s1")
    make_edits(["ADD F1 Rosaceae Rosa alba"])
    expect send("s1", "NEXT 0") == "NONE"
    make_edits(["DISPUTE Rosaceae Rosa alba"])
  })
}

// The last version without moves saved this.
const before_genera = embed "old_data/before_genera/"

test "data from before genera gives the same answers, and its genera can be moved and disputed" {
  with_old_data(before_genera, () => {
    expect_replies("ann", [
      ("FOLDER F1", "OK F1 out s1 Aceraceae Acer rubrum = Aceraceae Acer rubrum"),
      ("FOLDER F2", "OK F2 waiting - Aceraceae Acer dasycarpum = Aceraceae Acer saccharinum"),
      ("FOLDER F3", "OK F3 held - Aceraceae Acer negundo = Aceraceae Acer negundo"),
      ("GENUS Aceraceae Acer", "OK moved=- disputed=no"),
      ("MOVE Aceraceae Acer = Sapindaceae", "OK"),
      ("FOLDER F2", "OK F2 waiting - Aceraceae Acer dasycarpum = Sapindaceae Acer saccharinum"),
      ("FOLDER F3", "OK F3 held - Aceraceae Acer negundo = Sapindaceae Acer negundo"),
      ("DISPUTE Aceraceae Acer", "OK"),
      ("COUNT", "OK waiting=0 held=2 out=1 imaged=0 damaged=0"),
    ])
  })
}

// The last version without repairs saved this, after s1 had reported F1 as damaged.
const before_repairs = embed "old_data/before_repairs/"

test "a folder that was damaged before there were repairs can be repaired" {
  with_old_data(before_repairs, () => {
    sign_in("s1")
    expect send("ann", "FOLDER F1") == "OK F1 damaged s1 Poaceae Poa annua = Poaceae Poa annua"
    make_edits(["REPAIRED F1"])
    expect send("s1", "NEXT 0") == "OK F1 Poaceae Poa annua = Poaceae Poa annua"
  })
}

// The last version that took mixed names saved this. F1 is a disputed Rosa canina, F2 has the mixed
// name that looks like it, and F3 is an Acer rubrum whose genus was moved to "-".
const before_mixed_names = embed "old_data/before_mixed_names/"

test "a saved mixed name takes no more folders, and it and a saved move to - can be put right" {
  with_old_data(before_mixed_names, () => {
    sign_in("s1")
    expect_replies("ann", [
      ("FOLDER F2", "OK F2 waiting - {mixed_canina} = {mixed_canina}"),
      ("FOLDER F3", "OK F3 waiting - Aceraceae Acer rubrum = - Acer rubrum"),
      ("MOVE Aceraceae Acer = -", "ERR bad"),
      ("ACCEPT Aceraceae Acer rubrum", "ERR moved"),
      ("DISPUTE {mixed_canina}", "OK"),
      ("SETTLE {mixed_canina}", "OK"),
      ("ADD F4 {mixed_canina}", "ERR bad"),
      ("NAME {mixed_canina}", "ERR bad"),
      ("SYNONYM {mixed_canina} = Rosaceae Rosa canina", "OK"),
      ("UNMOVE Aceraceae Acer", "OK"),
      ("COUNT", "OK waiting=1 held=2 out=0 imaged=0 damaged=0"),
    ])

    expect send("s1", "NEXT 0") == "OK F3 Aceraceae Acer rubrum = Aceraceae Acer rubrum"
  })
}

// ## Turns
// On a slow disk, stations ask while other changes are still being saved.

fn replies_to_stations() -> List<Text> {
  wait(30s)
  stations.map(station => receive(station))
}

test "a station that just misses the last folder gets the next one, ahead of a later station" {
  with_server(() => {
    sign_in_all(stations)
    make_edits(["ADD F1 A a a"])

    set_disk_fault(:slow(1s))
    for station in ["s1", "s2"] { send_ahead(station, "NEXT") }
    send_ahead("ann", "ADD F2 B b b")
    send_ahead("s3", "NEXT")
    expect replies_to_stations() == ["OK F1 A a a = A a a", "OK F2 B b b = B b b", ""]
  })
}

test "a station whose own folder has just been disputed goes to the back of the line" {
  with_server(() => {
    sign_in_all(stations + ["bo"])
    make_edits(["ADD F1 A a a"])
    expect send("s2", "NEXT") == "OK F1 A a a = A a a"
    expect send("s1", "NEXT") == ""

    set_disk_fault(:slow(1s))
    send_ahead("ann", "DISPUTE A a a")
    send_ahead("bo", "ADD F2 B b b")
    send_ahead("s2", "NEXT")
    expect replies_to_stations() == ["OK F2 B b b = B b b", "", ""]
  })
}

test "a station that won't wait still gets a folder, if there's one to spare for it" {
  with_server(() => {
    sign_in_all(stations)
    make_edits(["NAME A a a", "DISPUTE A a a"])
    for number in 1..=3 { make_edits(["ADD F{number} A a a"]) }
    for station in ["s1", "s2"] { expect send(station, "NEXT") == "" }

    set_disk_fault(:slow(1s))
    expect write_bytes("ann", "SETTLE A a a\n", 10s).bytes() == "OK\n"
    send_ahead("s3", "NEXT 0")
    expect replies_to_stations() == [1, 2, 3].map(number => "OK F{number} A a a = A a a")
  })
}

// Before the stations ask, one of them may have F0 as its own, and F1 may be in stock.
type Interruption = add | remove_stock | dispute_stock | dispute_own | settle_own
type Interruptions = List<Interruption> where it.size <= 3

fn Interruption.line(self, number: Int) -> Text {
  match self {
    :add => "ADD N{number} C c c"
    :remove_stock => "REMOVE F1"
    :dispute_stock => "DISPUTE B b b"
    :dispute_own => "DISPUTE A a a"
    :settle_own => "SETTLE A a a"
  }
}

type Place = Int where 0 <= it < 3

test "no station is passed in line or left waiting, whatever is being saved as it asks" (
  owner: Place?,
  has_stock: Bool,
  edits_before: [Interruptions; 3],
) {
  with_server(() => {
    sign_in_all(stations)
    make_edits(["NAME A a a", "NAME B b b"])
    if owner is some(place) {
      make_edits(["ADD F0 A a a"])
      expect send(stations[place], "NEXT") == "OK F0 A a a = A a a"
    }

    if has_stock { make_edits(["ADD F1 B b b"]) }

    // Each edit has a connection of its own, so that it doesn't wait for the one before.
    set_disk_fault(:slow(2s))
    var edit_count = 0, replies = List<Text>()
    for place, station in stations {
      for interruption in edits_before[place] {
        edit_count += 1
        _ = write_bytes("editor {edit_count}", "{sign_in_line("bo")}\n", 1s)
        _ = write_bytes("editor {edit_count}", "{interruption.line(edit_count)}\n", 10ms)
      }

      replies.push(write_bytes(station, "NEXT\n", 50ms).bytes().utf8_lossy())
    }

    for place, late_reply in replies_to_stations() { replies[place].add(late_reply) }
    for place, reply in replies {
      if reply.starts_with("OK ") { continue }
      expect reply.is_empty() and send("ann", "COUNT").starts_with("OK waiting=0 ")

      // A station needs nothing from the queue while its own folder is released, however briefly.
      if owner == place and edits_before.any(edits => edits.has(:settle_own)) { continue }
      expect replies[place..].all(later => later.is_empty() or later.starts_with("OK F0 "))
    }
  })
}

test "a station is told NONE only if the stations ahead of it leave no folder for it" {
  (ahead, folder_count) = (each(0..3), each(0..=3))
  (sync_time, seconds) = (each(100ms, 3s), each(0, 1))
  with_server(() => {
    sign_in_all(stations)
    make_edits(["NAME A a a", "DISPUTE A a a"])
    for number in 0..folder_count { make_edits(["ADD F{number} A a a"]) }
    for station in stations[..ahead] { send_ahead(station, "NEXT") }

    set_disk_fault(:slow(sync_time))
    expect write_bytes("ann", "SETTLE A a a\n", 30s).bytes() == "OK\n"
    reply = write_bytes(stations[ahead], "NEXT {seconds}\n", 30s).bytes()
    expect reply == if ahead < folder_count { "OK F{ahead} A a a = A a a\n" } else { "NONE\n" }
  })
}

test "a repaired folder doesn't let its station pass another in line, and isn't kept from it" {
  // The repaired folder R sorts after the new ones if their epithet is a, and before them if it's
  // c.
  (epithet, new_count) = (each("a", "c"), each(0..=2))
  sync_time = each(100ms, 3s)
  (is_settled_first, seconds) = each((true, 0), (true, 60), (false, 60))
  with_server(() => {
    sign_in_all(["s1", "s2"])
    make_edits(["ADD R A g b"])
    damage("R")
    make_edits(["DISPUTE A g", "REPAIRED R"])
    for number in 0..new_count { make_edits(["ADD N{number} A g {epithet}"]) }
    send_ahead("s2", "NEXT")

    set_disk_fault(:slow(sync_time))
    if is_settled_first {
      expect write_bytes("ann", "SETTLE A g\n", 30s).bytes() == "OK\n"
    } else {
      send_ahead("ann", "SETTLE A g")
    }

    reply = write_bytes("s1", "NEXT {seconds}\n", 30s).bytes().utf8_lossy()
    expect reply.starts_with(if epithet == "a" and new_count == 2 { "OK N1 " } else { "OK R " })

    wait(30s)
    expect receive("s2") == if new_count > 0 { "OK N0 A g {epithet} = A g {epithet}" } else { "" }
  })
}

test "stations that ask at once without waiting all get folders, in whatever order they're run" {
  with_server(() => {
    for number in 1..=3 { make_edits(["ADD F{number} A a a"]) }
    sign_in_all(stations)
    replies = simulate(only: [], () => tasks.map(stations, station => send(station, "NEXT 0")))
    expect replies.sorted() == [1, 2, 3].map(number => "OK F{number} A a a = A a a")
  })
}

// ## Crashes and disk faults
// Each `simulate` runs many times, with a crash, a power loss, a full disk or a failed sync at each
// write in turn.

test "whatever fails as a folder is handed out, it goes to just one station" {
  with_server(() => {
    make_edits(["ADD F1 A b c", "ADD F2 A b c"])
    sign_in("s1")
    first_reply = simulate(() => send("s1", "NEXT"))

    restart(:power_failure, ["s1"])
    sign_in("s2")
    (first, second) = ("OK F1 A b c = A b c", "OK F2 A b c = A b c")

    // The other station asks first, so it would get F1 if the server had forgotten sending it.
    replies = [send("s2", "NEXT"), send("s1", "NEXT")]
    was_dropped = replies == [first, second] and first_reply is "" | "ERR down"
    expect replies == [second, first] or was_dropped
  })
}

test "whatever fails, a dispute holds all of its folders or none, and a confirmed one is kept" {
  with_server(() => {
    make_edits(["ADD F1 A a a", "ADD F2 B b b", "SYNONYM A a a = B b b"])

    reply = simulate(() => send("ann", "DISPUTE B b b"))

    restart(:power_failure, ["ann"])
    counts = send("ann", "COUNT")
    was_saved = counts.starts_with("OK waiting=0 held=2 ")
    was_dropped = counts.starts_with("OK waiting=2 held=0 ")
    expect was_saved or (was_dropped and reply != "OK")
  })
}

test "whatever fails, a confirmed report is kept" {
  with_server(() => {
    make_edits(["ADD F1 A b c"])
    sign_in("s1")
    expect send("s1", "NEXT") == "OK F1 A b c = A b c"
    reply = simulate(() => send("s1", "DAMAGED F1"))

    restart(:power_failure, ["ann"])
    folder = send("ann", "FOLDER F1")
    was_dropped = folder == "OK F1 out s1 A b c = A b c"
    expect folder == "OK F1 damaged s1 A b c = A b c" or (was_dropped and reply != "OK")
  })
}

test "a folder isn't sent while the disk is full" {
  with_server(() => {
    make_edits(["ADD F1 A b c"])
    sign_in_all(["s1", "s2"])
    set_disk_fault(:full)
    reply = write_bytes("s1", "NEXT\n", 10s)
    expect reply.bytes() == "ERR down\n" and reply.is_closed()

    set_disk_fault(:ok)
    expect send("s2", "NEXT") == "OK F1 A b c = A b c"
  })
}

// ## Full memory
// A scene can only have its memory run out altogether. test/full_memory.py fills it by degrees.

test "once memory has run out, nothing is added, and the log says why" {
  with_server(() => {
    for number in 1..=3 { make_edits(["ADD F{number} A b c"]) }
    runtime.simulate_memory_shortage(true)

    for request in ["ADD F4 A b c", "NAME D e f", "SYNONYM D e f = A b c", "MOVE A b = D"] {
      since = checkpoint()
      expect send("ann", request) == "ERR down"
      expect since.was_logged("can't save a change: memory is full")
      reconnect("ann")
    }

    expect send("ann", "ADD F1 A b c") == "ERR exists"
    make_edits(["DISPUTE A b c", "REMOVE F3"])
    expect send("ann", "COUNT") == "OK waiting=0 held=2 out=0 imaged=0 damaged=0"
  })
}

// ## The server against the model

type Event = step(Step) | restart(Stop)
type Events = List<Event> where it.size <= 12

const model_clients: List<Text> = ["ann", "s1", "s2"]

fn send_step(step: Step) -> Text { send(step.station()?.name else "ann", step.line()) }

// Signs the model's stations in, and takes `steps` in both the server and a new model.
fn model_after(steps: [Step]) -> Model {
  sign_in_all(["s1", "s2"])
  var model = Model.new()
  for step in steps { expect send_step(step) == model.take_step(step) }
  model
}

fn view_of_model(model: Model) -> Text { model.queries().map(((_, reply)) => reply).join("\n") }

fn view_of_server(model: Model) -> Text {
  send("ann", model.queries().map(((query, _)) => query).join("\n"))
}

test "the server agrees with the model, however often it's restarted" (
  labels: [Plant; 5],
  outcome: Outcome,
  events: Events,
) {
  with_server(() => {
    var model = model_after(opening_steps(labels, outcome))
    for event in events {
      match event {
        :step(step) => expect send_step(step) == model.take_step(step)
        :restart(stop) => restart(stop, model_clients)
      }

      expect view_of_server(model) == view_of_model(model)
    }
  })
}

type Steps = List<Step> where it.size <= 12

test "whichever stations are left out, the log counts each folder that only they could finish" (
  labels: [Plant; 5],
  outcome: Outcome,
  steps: Steps,
  is_kept: [Bool; 2],
) {
  // Random steps seldom repair the one damaged folder.
  repairs: List<Step> = each<List<Step>>([], [:repair(4)])
  with_server(() => {
    model = model_after(opening_steps(labels, outcome) + repairs + steps)
    var kept: List<Text> = ["s3"], warnings = List<Text>()
    for at, station in Station.all {
      count = model.unfinished_count(station)
      if is_kept[at] {
        kept.push(station.name)
      } else if count > 0 {
        warnings.push("stranded station={station.name} folders={count}")
      }
    }

    expect restart_with_stations(kept).sorted() == warnings
    expect view_of_server(model) == view_of_model(model)
  })
}

test "whatever fails, a request is carried out in full or not at all, and a confirmed one is kept" {
  set_time_limit(120s)

  // The waiting folders have the labels 2, 3 and 4. Each of these steps changes something.
  setup = opening_steps([0, 1, 2, 3, 4], :damaged) + [
    :synonym(2, 3, :plain, :plain),
    :dispute(3, :plain),
    :move(0, 2, :plain),
    :dispute_genus(2, :plain),
  ]
  step = each<Step>(
    :add(7, 5, :plain),
    :remove(1),
    :repair(4),
    :name(5, :plain),
    :name(3, :hybrid),
    :synonym(3, 5, :plain, :plain),
    :accept(2, :plain),
    :settle(3, :plain),
    :move(3, 0, :capitals),
    :unmove(0, :plain),
    :dispute_genus(4, :plain),
    :settle_genus(2, :plain),
    :report(:s2, 0, :imaged),
  )
  with_server(() => {
    var model = model_after(setup)
    before = view_of_model(model)
    expect model.take_step(step) == "OK" and view_of_model(model) != before
    reply = simulate(() => send_step(step))

    restart(:power_failure, model_clients)
    view = view_of_server(model)
    expect view == view_of_model(model) or (view == before and reply is "" | "ERR down")
  })
}
