// Runs the real main on a simulated network, disk and clock, and talks to it. The tests that use
// these helpers are in scenes/, by subject.
import server/scenarios { close, kill, power_loss, send_sigterm, start, write_bytes }
import ./sample_clients { curators, sign_in_line, stations, token_list }

with scenarios

// Runs `scenario` with the curator ann signed in, on a connection of that name.
pub fn with_server(scenario: fn()) {
  curator_tokens = "CURATORS={token_list(curators)}"
  station_tokens = "STATIONS={token_list(stations)}"
  scenarios.run(
    main,
    settings: ["--listen", "127.0.0.1:8090", curator_tokens, station_tokens],
    () => {
      sign_in("ann")
      scenario()
    },
  )
}

// Signs in on a new connection, which takes the client's name.
pub fn sign_in(name: Str) { expect send(name, sign_in_line(name)) == "OK {name}" }

pub fn sign_in_all(names: [Text]) {
  for name in names { sign_in(name) }
}

pub fn reconnect(name: Str) {
  close(name)
  sign_in(name)
}

pub type Stop = crash | power_failure | shutdown

// Stops the server and starts it again, and reconnects these clients.
pub fn restart(stop: Stop, clients: [Text]) {
  match stop {
    :crash => kill()
    :power_failure => power_loss()
    :shutdown => send_sigterm()
  }

  start([])
  for name in clients { reconnect(name) }
}

// Shuts the server down and starts it with these settings changed, and with ann signed in.
pub fn restart_with(settings: [Text]) {
  start(settings)
  reconnect("ann")
}

// Sends a request on the named connection, which stays open. Returns the reply, which is empty if
// there wasn't one.
pub fn send(connection: Str, request: Str) -> Text {
  write_bytes(connection, "{request}\n", 2s).bytes().utf8_lossy().trim_end()
}

// Sends a request that won't be answered yet, and goes on without its reply.
pub fn send_ahead(connection: Str, request: Str) {
  expect write_bytes(connection, "{request}\n", 50ms).bytes().is_empty()
}

pub fn receive(connection: Str) -> Text {
  write_bytes(connection, "", 2s).bytes().utf8_lossy().trim_end()
}

// Sends each request in turn, and expects the reply that's beside it. The request is in the
// comparison so that a failure shows which one it was.
pub fn expect_replies(connection: Str, exchanges: [(Text, Text)]) {
  for (request, reply) in exchanges {
    expect (request, send(connection, request)) == (request, reply)
  }
}

pub fn expect_each(connection: Str, reply: Str, requests: [Text]) {
  expect_replies(connection, requests.map(request => (request, copy reply)))
}

pub fn make_edits(requests: [Text]) { expect_each("ann", "OK", requests) }

// Has s1 take its next folder, which has to be this one.
pub fn take_folder(id: Str) { expect send("s1", "NEXT 0").starts_with("OK {id} ") }

pub fn image(id: Str) {
  take_folder(id)
  expect send("s1", "IMAGED {id}") == "OK"
}

pub fn damage(id: Str) {
  take_folder(id)
  expect send("s1", "DAMAGED {id}") == "OK"
}
