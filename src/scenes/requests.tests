// How a request is read, and what becomes of one that's malformed or refused.
import server/scenarios { write_bytes }
import ../main { expect_each, make_edits, send, sign_in, with_server }

with scenarios

test "a malformed request is refused, and the connection stays open" {
  with_server(() => {
    expect_each("ann", "ERR bad", ["ADD", "ADD F1 Rosa canina", "ADD F=1 Rosaceae Rosa canina"])
  })
}

test "an id has up to 64 ASCII letters, digits and signs, and its case counts" {
  with_server(() => {
    for id in ["K:1/a_b-c.d", "k:1/a_b-c.d", "9".repeat(64)] {
      make_edits(["ADD {id} Poaceae Poa annua"])
    }

    expect_each("ann", "ERR bad", [
      "ADD {"9".repeat(65)} Poaceae Poa annua",
      "ADD É1 Poaceae Poa annua",
    ])
    expect send("ann", "list WAITING Z")
      == "OK 1\nk:1/a_b-c.d waiting - Poaceae Poa annua = Poaceae Poa annua"
  })
}

test "any three words are a name, so a label with an author and no family escapes a dispute" {
  with_server(() => {
    sign_in("s1")
    make_edits(["ADD F1 Poaceae Poa annua", "ADD F2 Poa annua L."])
    expect send("ann", "ADD F3 Salicaceae Salix alba x fragilis") == "ERR bad"
    make_edits(["DISPUTE Poaceae Poa"])
    expect send("s1", "NEXT 0") == "OK F2 Poa annua L. = Poa annua L."
  })
}

test "a station's request is refused if it's malformed, or is over 1,024 bytes" {
  with_server(() => {
    sign_in("s1")
    expect_each("s1", "ERR bad", ["NEXT 1.5", "NEXT 1 2", "COUNT held"])
    expect send("s1", "COUNT".pad_end(1_024)) == "OK waiting=0 held=0 out=0 imaged=0 damaged=0"
    reply = write_bytes("s1", "{"COUNT".pad_end(1_025)}\n", 1s)
    expect reply.bytes() == "ERR long\n" and reply.is_closed()
  })
}

test "a line that isn't a command closes the connection, and the lines after it aren't run" {
  (line, answer) =
    each(("EHLO", "ERR unknown\n"), ("", "ERR unknown\n"), ("a".repeat(2_000), "ERR long\n"))
  with_server(() => {
    sign_in("bo")
    reply = write_bytes("bo", "{line}\nADD F1 Rosaceae Rosa canina\n", 1s)
    expect reply.bytes() == answer and reply.is_closed()
    make_edits(["ADD F1 Rosaceae Rosa canina"])
  })
}

test "a name that's malformed, or comes from a station, isn't recorded" {
  with_server(() => {
    expect_each("ann", "ERR bad", ["NAME", "NAME Poaceae Poa", "NAME Poaceae Poa annua L."])

    sign_in("s1")
    expect_each("s1", "ERR denied", ["NAME Poaceae Poa annua", "DISPUTE Poaceae Poa annua"])

    expect send("ann", "CHAIN Poaceae Poa annua") == "ERR missing"
  })
}

test "a refused edit doesn't leave its names behind" {
  with_server(() => {
    expect send("ann", "SYNONYM Rosaceae Rosa alba = Rosaceae Rosa ×alba") == "ERR cycle"
    expect send("ann", "CHAIN Rosaceae Rosa alba") == "ERR missing"
  })
}
