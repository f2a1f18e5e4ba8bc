// Opening and closing a dispute.
import server/scenarios { set_disk_fault, write_bytes }
import ../main { make_edits, receive, send, send_ahead, sign_in, sign_in_all, with_server }

with scenarios

test "a mistyped dispute is refused, and records nothing" {
  with_server(() => {
    sign_in("s1")
    make_edits(["ADD F1 Asteraceae Aster laevis"])
    expect send("ann", "DISPUTE Asteraceae Aster levis") == "ERR missing"
    expect send("ann", "CHAIN Asteraceae Aster levis") == "ERR missing"

    make_edits(["DISPUTE asteraceae ASTER laevis"])
    expect send("s1", "NEXT 0") == "NONE"
    expect send("ann", "FOLDER F1")
      == "OK F1 held - Asteraceae Aster laevis = Asteraceae Aster laevis"
  })
}

test "a name can be recorded and disputed before its folders, while a station waits" {
  with_server(() => {
    sign_in("s1")
    send_ahead("s1", "NEXT 2")
    make_edits([
      "NAME Rosaceae Rubus idaeus",
      "DISPUTE Rosaceae Rubus idaeus",
      "ADD F1 ROSACEAE RUBUS IDAEUS",
    ])

    expect receive("s1") == "NONE"
    make_edits(["SETTLE Rosaceae Rubus idaeus"])
    expect send("s1", "NEXT 0") == "OK F1 Rosaceae Rubus idaeus = Rosaceae Rubus idaeus"
  })
}

test "a waiting station gets its own folder back when its dispute is closed" {
  subject = each("A b c", "A b")
  with_server(() => {
    sign_in_all(["s1", "s2"])
    make_edits(["ADD F1 A b c"])
    expect send("s1", "NEXT") == "OK F1 A b c = A b c"
    make_edits(["DISPUTE {subject}"])
    expect send("s2", "NEXT") == "" and send("s1", "NEXT") == ""

    make_edits(["SETTLE {subject}"])
    expect receive("s1") == "OK F1 A b c = A b c" and receive("s2") == ""
  })
}

test "a dispute that's being saved already holds back its folders from a station that asks" {
  subject = each("A a a", "A a")
  with_server(() => {
    make_edits(["ADD F1 A a a", "ADD F2 B b b"])
    sign_in("s1")

    // Until the dispute is on disk, the State that a waiting station looks at still has F1 first.
    set_disk_fault(:slow(1s))
    expect write_bytes("ann", "DISPUTE {subject}\n", 100ms).bytes().is_empty()
    expect write_bytes("s1", "NEXT\n", 10s).bytes() == "OK F2 B b b = B b b\n"
    expect receive("ann") == "OK"
  })
}
