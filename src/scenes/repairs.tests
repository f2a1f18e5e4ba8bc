// Damaged folders that are repaired and sent again.
import tasks
import server/scenarios
import ../main {
  damage, expect_each, expect_replies, image, make_edits, receive, restart, send, send_ahead,
  sign_in, sign_in_all, take_folder, with_server, Stop,
}
import ../sample_clients { stations }

with scenarios

test "a repair is kept through a restart, and the folder is then imaged under its own id" {
  canina = "Rosaceae Rosa canina = Rosaceae Rosa canina"
  stop = each(Stop.all)
  with_server(() => {
    sign_in_all(["s1", "s2"])
    make_edits(["ADD F1 Rosaceae Rosa canina"])
    damage("F1")
    make_edits(["REPAIRED F1"])

    restart(stop, ["ann", "s1", "s2"])
    expect send("ann", "FOLDER F1") == "OK F1 waiting s1 {canina}"
    expect send("ann", "LIST damaged") == "OK 0"
    expect send("s2", "NEXT 0") == "NONE"
    expect send("s1", "NEXT 0") == "OK F1 {canina}"
    expect send("s1", "IMAGED F1") == "OK"
    expect send("s1", "NEXT 0") == "NONE"
    expect send("ann", "COUNT") == "OK waiting=0 held=0 out=0 imaged=1 damaged=0"
  })
}

test "a repaired folder waits for its station to report the one it has, and follows a move" {
  with_server(() => {
    sign_in("s1")
    make_edits([
      "ADD F1 Aceraceae Acer rubrum",
      "ADD F2 Betulaceae Betula nana",
      "ADD F3 Rosaceae Rosa canina",
    ])
    damage("F1")
    take_folder("F2")
    make_edits(["REPAIRED F1"])
    image("F2")

    make_edits(["MOVE Aceraceae Acer = Sapindaceae"])
    image("F3")
    expect send("s1", "NEXT 0") == "OK F1 Aceraceae Acer rubrum = Sapindaceae Acer rubrum"
  })
}

test "a dispute holds back a repaired folder, and its waiting station gets it when that's settled" {
  laevis = "Asteraceae Aster laevis = Asteraceae Aster laevis"
  with_server(() => {
    sign_in("s1")
    make_edits(["ADD F1 Asteraceae Aster laevis"])
    damage("F1")
    make_edits(["DISPUTE Asteraceae Aster", "REPAIRED F1"])
    expect send("s1", "NEXT 0") == "NONE"
    expect send("ann", "LIST held") == "OK 1\nF1 held s1 {laevis}"

    send_ahead("s1", "NEXT 5")
    make_edits(["SETTLE Asteraceae Aster"])
    expect receive("s1") == "OK F1 {laevis}"
  })
}

test "a folder can be damaged and repaired again, and a repeated report doesn't undo a repair" {
  annua = "OK F1 Poaceae Poa annua = Poaceae Poa annua"
  with_server(() => {
    sign_in("s1")
    make_edits(["ADD F1 Poaceae Poa annua"])
    damage("F1")
    send_ahead("s1", "NEXT 5")
    make_edits(["REPAIRED F1"])
    expect receive("s1") == annua

    expect_replies("s1", [("DAMAGED F1", "OK"), ("NEXT 0", "NONE")])
    make_edits(["REPAIRED F1"])
    expect_replies("s1", [("DAMAGED F1", "OK"), ("IMAGED F1", "ERR reported")])
    expect send("ann", "COUNT") == "OK waiting=1 held=0 out=0 imaged=0 damaged=0"
    expect_replies("s1", [("NEXT 0", annua), ("IMAGED F1", "OK")])
  })
}

test "a repair is refused if it's malformed, a station's, or about a folder that isn't damaged" {
  with_server(() => {
    sign_in("s1")
    make_edits(["ADD F1 Poaceae Poa annua"])
    for client in ["ann", "s1"] {
      expect_each(client, "ERR bad", ["REPAIRED", "REPAIRED F1 F2"])
    }

    expect send("s1", "REPAIRED f1") == "ERR denied"
    expect send("ann", "REPAIRED f1") == "ERR missing"
    expect send("ann", "REPAIRED F1") == "ERR undamaged"

    damage("F1")
    expect send("s1", "REPAIRED F1") == "ERR denied"
    make_edits(["REPAIRED F1"])
    expect send("ann", "REPAIRED F1") == "ERR undamaged"
    take_folder("F1")
    expect send("ann", "REPAIRED F1") == "ERR undamaged"
    expect send("s1", "IMAGED F1") == "OK"
    expect send("ann", "REPAIRED F1") == "ERR undamaged"
  })
}

test "of two repairs at once one is refused, and a report that's repeated then undoes neither" {
  with_server(() => {
    sign_in_all(["bo", "s1"])
    make_edits(["ADD F1 A b c"])
    damage("F1")
    (first, second, report) = simulate(
      only: [],
      () => tasks.all(
        () => send("ann", "REPAIRED F1"),
        () => send("bo", "REPAIRED F1"),
        () => send("s1", "DAMAGED F1"),
      ),
    )
    expect [first, second].sorted() == ["ERR undamaged", "OK"] and report == "OK"
    expect send("ann", "FOLDER F1") == "OK F1 waiting s1 A b c = A b c"
  })
}

test "stations that ask at once get their own repaired folders, and the new one goes to the other" {
  with_server(() => {
    sign_in_all(stations)
    make_edits(["ADD F1 A b c", "ADD F2 A b c", "ADD F3 A b c"])
    damage("F1")
    expect send("s2", "NEXT 0") == "OK F2 A b c = A b c" and send("s2", "DAMAGED F2") == "OK"
    make_edits(["REPAIRED F1", "REPAIRED F2"])
    replies = simulate(only: [], () => tasks.map(stations, station => send(station, "NEXT 0")))
    expect replies == [1, 2, 3].map(number => "OK F{number} A b c = A b c")
  })
}
