// Requests that are malformed or refused.
import server/scenarios { write_bytes }
import ../main { expect_each, make_edits, send, sign_in, with_server }

with scenarios

test "a malformed request is refused, and the connection stays open" {
  with_server(() => {
    expect_each("ann", "ERR bad", ["ADD", "ADD F1 Rosa canina", "ADD F=1 Rosaceae Rosa canina"])
  })
}

test "a line that isn't a command closes the connection, and the lines after it aren't run" {
  (line, answer) = each(("EHLO", "ERR unknown\n"), ("a".repeat(2_000), "ERR long\n"))
  with_server(() => {
    sign_in("bo")
    reply = write_bytes("bo", "{line}\nADD F1 Rosaceae Rosa canina\n", 1s)
    expect reply.bytes() == answer and reply.is_closed()
    make_edits(["ADD F1 Rosaceae Rosa canina"])
  })
}

test "a name that's malformed, or comes from a station, isn't recorded" {
  with_server(() => {
    expect_each("ann", "ERR bad", ["NAME", "NAME Poaceae Poa", "NAME Poaceae Poa annua L."])

    sign_in("s1")
    expect_each("s1", "ERR denied", ["NAME Poaceae Poa annua", "DISPUTE Poaceae Poa annua"])

    expect send("ann", "CHAIN Poaceae Poa annua") == "ERR missing"
  })
}

test "a refused edit doesn't leave its names behind" {
  with_server(() => {
    expect send("ann", "SYNONYM Rosaceae Rosa alba = Rosaceae Rosa ×alba") == "ERR cycle"
    expect send("ann", "CHAIN Rosaceae Rosa alba") == "ERR missing"
  })
}
