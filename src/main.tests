// These tests run the real main on a simulated network, disk and clock.
import server/scenarios { power_loss, start, write_bytes }

with scenarios

fn with_server(scenario: fn()) {
  scenarios.run(main, settings: ["--listen", "127.0.0.1:8090"], scenario)
}

// Sends a request on the named connection, which stays open. Returns the reply, which is empty if
// there wasn't one.
fn send(connection: Str, request: Str) -> Text {
  write_bytes(connection, "{request}\n", 2s).bytes().utf8_lossy().trim_end()
}

test "a folder is added once, and is still there after a power failure" {
  with_server(() => {
    expect send("before", "ADD F1 Rosaceae Rosa canina") == "OK"
    expect send("before", "add F1 Poaceae Poa annua") == "ERR exists"

    power_loss()
    start([])
    expect send("after", "ADD F1 Rosaceae Rosa canina") == "ERR exists"
  })
}

test "a malformed request is refused, and the connection stays open" {
  with_server(() => {
    for request in ["ADD", "ADD F1 Rosa canina", "ADD F=1 Rosaceae Rosa canina"] {
      expect send("client", request) == "ERR bad"
    }
  })
}

test "a line that isn't a command closes the connection, and the lines after it aren't run" {
  (line, answer) = each(("EHLO", "ERR unknown\n"), ("a".repeat(2_000), "ERR long\n"))
  with_server(() => {
    reply = write_bytes("stranger", "{line}\nADD F1 Rosaceae Rosa canina\n", 1s)
    expect reply.bytes() == answer and reply.is_closed()
    expect send("client", "ADD F1 Rosaceae Rosa canina") == "OK"
  })
}
