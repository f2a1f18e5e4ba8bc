// What a station is sent, and how long it waits.
import server/scenarios { checkpoint, send_sigterm, wait }
import ../main {
  expect_each, image, make_edits, receive, restart, send, sign_in, sign_in_all, with_server,
}

with scenarios

test "a station is told the name on its folder and the accepted one, even after a power failure" {
  with_server(() => {
    make_edits([
      "ADD F1 Aceraceae Acer rubrum",
      "SYNONYM Aceraceae Acer rubrum = Sapindaceae Acer rubrum",
    ])
    expect_each("ann", "ERR denied", ["NEXT", "IMAGED F1"])
    sign_in("s1")
    expect send("s1", "NEXT") == "OK F1 Aceraceae Acer rubrum = Sapindaceae Acer rubrum"

    restart(:power_failure, ["s1"])
    sign_in("s2")
    expect send("s2", "NEXT 0") == "NONE"
    expect send("s1", "NEXT") == "OK F1 Aceraceae Acer rubrum = Sapindaceae Acer rubrum"
    expect send("s1", "IMAGED F1") == "OK"
    expect send("s1", "NEXT 0") == "NONE"
  })
}

test "an accented letter goes out after the plain one, and ø after z" {
  with_server(() => {
    sign_in("s1")
    for at, epithet in ["ø", "zz", "f", "ë", "ez"] {
      make_edits(["ADD F{at + 1} Poaceae Poa {epithet}"])
    }

    for id in ["F5", "F4", "F3", "F2", "F1"] { image(id) }
  })
}

test "a station waits for as long as it takes, or as long as it asks" {
  with_server(() => {
    sign_in_all(["s1", "s2"])
    expect send("s1", "NEXT") == "" and send("s2", "NEXT 30") == ""
    wait(25s)
    expect receive("s2") == ""
    wait(5m)
    expect receive("s2") == "NONE"
    expect send("s2", "NEXT -1") == "ERR bad"

    make_edits(["ADD F1 A b c"])
    expect receive("s1") == "OK F1 A b c = A b c"
  })
}

// A waiter looks for a shutdown once a second.
test "a shutdown ends a station's wait" {
  with_server(() => {
    sign_in("s1")
    expect send("s1", "NEXT") == ""
    since = checkpoint()
    send_sigterm()
    expect since.exit_codes() == [0] and checkpoint().at - since.at < 1200
    expect receive("s1") == "NONE"
  })
}
