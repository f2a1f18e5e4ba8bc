// Moving and disputing a whole genus.
import tasks
import server/scenarios
import ../main {
  expect_each, make_edits, receive, restart, send, send_ahead, sign_in, sign_in_all, with_server,
  Stop,
}

with scenarios

test "a disputed genus holds back its folders, and a waiting station gets one when it's settled" {
  with_server(() => {
    sign_in("s1")
    make_edits([
      "ADD F1 Asteraceae Aster laevis",
      "SYNONYM Asteraceae Aster laevis = Asteraceae Symphyotrichum laeve",
      "ADD F2 Asteraceae Symphyotrichum laeve",
      "DISPUTE Asteraceae Aster",
      "ADD F3 Asteraceae Aster amellus",
      "DISPUTE Asteraceae Aster amellus",
    ])
    expect send("ann", "CHAIN Asteraceae Aster amellus")
      == "OK 1\nAsteraceae Aster amellus disputed genus-disputed"
    expect send("s1", "NEXT 0")
      == "OK F2 Asteraceae Symphyotrichum laeve = Asteraceae Symphyotrichum laeve"
    expect send("s1", "IMAGED F2") == "OK"

    send_ahead("s1", "NEXT 5")
    make_edits(["SETTLE Asteraceae Aster laevis"])
    expect receive("s1") == ""
    make_edits(["SETTLE Asteraceae Aster"])
    expect receive("s1") == "OK F1 Asteraceae Aster laevis = Asteraceae Symphyotrichum laeve"
    expect send("ann", "COUNT") == "OK waiting=0 held=1 out=1 imaged=1 damaged=0"
  })
}

test "a moved genus's folders go out under its new family, whenever they were added" {
  stop = each(Stop.all)
  with_server(() => {
    sign_in_all(["s1", "s2"])
    make_edits([
      "ADD F1 Aceraceae Acer rubrum",
      "ADD F2 Betulaceae Betula nana",
      "ADD F3 Sapindaceae Acer negundo",
      "MOVE aceraceae ACER = Sapindaceae",
      "ADD F4 Aceraceae Acer x freemanii",
    ])
    restart(stop, ["ann", "s1", "s2"])
    make_edits(["ADD F5 Aceraceae Acer campestre"])

    for (id, names) in [
      ("F2", "Betulaceae Betula nana = Betulaceae Betula nana"),
      ("F5", "Aceraceae Acer campestre = Sapindaceae Acer campestre"),
      ("F4", "Aceraceae Acer ×freemanii = Sapindaceae Acer ×freemanii"),
      ("F3", "Sapindaceae Acer negundo = Sapindaceae Acer negundo"),
      ("F1", "Aceraceae Acer rubrum = Sapindaceae Acer rubrum"),
    ] {
      expect send("s1", "NEXT") == "OK {id} {names}"
      expect send("s1", "IMAGED {id}") == "OK"
    }
  })
}

test "a dispute about a genus's new family holds its folders until the move ends" {
  stop = each(Stop.all)
  rubrum = "OK F1 Aceraceae Acer rubrum = Aceraceae Acer rubrum"
  with_server(() => {
    sign_in_all(["s1", "s2"])
    make_edits(["ADD F1 Aceraceae Acer rubrum"])
    expect send("s1", "NEXT 0") == rubrum
    make_edits([
      "MOVE Aceraceae Acer = Sapindaceae",
      "DISPUTE Sapindaceae Acer",
      "ADD F2 Aceraceae Acer negundo",
    ])

    restart(stop, ["ann", "s1", "s2"])
    expect send("s1", "NEXT 0") == "NONE"
    expect send("ann", "FOLDER F2")
      == "OK F2 held - Aceraceae Acer negundo = Sapindaceae Acer negundo"
    make_edits(["UNMOVE Aceraceae Acer"])
    expect send("s1", "NEXT 0") == rubrum
    expect send("ann", "GENUS Sapindaceae Acer") == "OK moved=- disputed=yes"
  })
}

test "a request about a genus is refused if it's malformed, a station's edit, or about none" {
  with_server(() => {
    make_edits(["ADD F1 Poaceae Poa annua"])
    expect_each("ann", "ERR missing", [
      "DISPUTE Poaceae Pao",
      "SETTLE Poa annua",
      "MOVE Gramineae Poa = Poaceae",
      "MOVE Gramineae Poa = Gramineae",
      "UNMOVE Gramineae Poa",
      "GENUS Gramineae Poa",
    ])

    sign_in("s1")
    malformed: List<Text> = [
      "MOVE Poaceae Poa = Gramineae Poa",
      "MOVE Poaceae Poa annua = Gramineae",
      "MOVE Poaceae Poa = x",
      "MOVE Poaceae Poa Gramineae",
      "UNMOVE Poaceae Poa annua",
      "GENUS Poaceae",
      "DISPUTE Poaceae",
      "DISPUTE Poaceae Poa x",
      "NAME Poaceae Poa",
    ]
    for client in ["ann", "s1"] { expect_each(client, "ERR bad", malformed) }

    expect_each("s1", "ERR denied", [
      "MOVE Poaceae Poa = Gramineae",
      "UNMOVE Poaceae Poa",
      "DISPUTE Poaceae Poa",
      "SETTLE Poa annua",
    ])

    expect send("s1", "GENUS Poaceae Poa") == "OK moved=- disputed=no"
  })
}

test "a move to a family with no letter is refused, and leaves the move that was there" {
  with_server(() => {
    make_edits(["ADD F1 Aceraceae Acer rubrum", "MOVE Aceraceae Acer = Sapindaceae"])
    for family in ["-", "x -", "12."] {
      expect send("ann", "MOVE Aceraceae Acer = {family}") == "ERR bad"
    }

    expect send("ann", "GENUS Aceraceae Acer") == "OK moved=Sapindaceae disputed=no"
    make_edits(["MOVE Aceraceae Acer = Indet.", "ADD F2 Poaceae Poa -"])
  })
}

test "when two curators' edits would make a loop with a move, one is refused" {
  other = each("MOVE B g = A", "SYNONYM B g a = A g a")
  with_server(() => {
    make_edits(["NAME A g a", "NAME B g a"])
    sign_in("bo")
    (first, second) = simulate(
      only: [],
      () => tasks.all(() => send("ann", "MOVE A g = B"), () => send("bo", other)),
    )
    expect [first, second].sorted() == ["ERR cycle", "OK"]
  })
}

test "a folder that's added as its genus is moved or disputed doesn't miss either" {
  (request, shown) = each(
    ("MOVE A g = B", "waiting - A g new = B g new"),
    ("DISPUTE A g", "held - A g new = A g new"),
  )
  with_server(() => {
    make_edits(["NAME A g a"])
    sign_in("bo")
    replies = simulate(
      only: [],
      () => tasks.all(() => send("ann", request), () => send("bo", "ADD F1 A g new")),
    )
    expect replies == ("OK", "OK") and send("ann", "FOLDER F1") == "OK F1 {shown}"
  })
}
