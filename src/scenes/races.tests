// Clients that act on the same name or folder at the same time.
import tasks
import server/scenarios { set_disk_fault, write_bytes }
import ../main { make_edits, receive, send, sign_in, sign_in_all, with_server }
import ../sample_clients { curators, stations }

with scenarios

test "when two curators link two names in opposite ways at once, one is refused" {
  with_server(() => {
    sign_in("bo")
    (first, second) = simulate(
      only: [],
      () => tasks.all(
        () => send("ann", "SYNONYM Rosaceae Rosa alba = Rosaceae Rosa canina"),
        () => send("bo", "SYNONYM Rosaceae Rosa canina = Rosaceae Rosa alba"),
      ),
    )
    expect [first, second].sorted() == ["ERR cycle", "OK"]
  })
}

test "a dispute that races with its name's first folder gets OK only if it holds that folder" {
  with_server(() => {
    sign_in("bo")
    (added, disputed) = simulate(
      only: [],
      () => tasks.all(() => send("ann", "ADD F1 A b c"), () => send("bo", "DISPUTE A b c")),
    )
    expect added == "OK" and disputed is "OK" | "ERR missing"
    status = if disputed == "OK" { "held" } else { "waiting" }
    expect send("ann", "FOLDER F1") == "OK F1 {status} - A b c = A b c"
  })
}

test "when a name is respelled and disputed at once, neither edit undoes the other" {
  with_server(() => {
    make_edits(["ADD F1 a b c"])
    sign_in_all(["bo", "s1"])
    replies = simulate(
      only: [],
      () => tasks.all(() => send("ann", "NAME A b x c"), () => send("bo", "DISPUTE A B C")),
    )
    expect replies == ("OK", "OK")
    expect send("ann", "CHAIN a b c") == "OK 1\nA b ×c disputed"
    expect send("s1", "NEXT 0") == "NONE"
  })
}

test "stations that ask at once never get the same folder" {
  with_server(() => {
    make_edits(["ADD F1 A b c", "ADD F2 A b c"])
    sign_in_all(stations)
    replies = simulate(only: [], () => tasks.map(stations, station => send(station, "NEXT 1")))
    expect replies.sorted() == ["NONE", "OK F1 A b c = A b c", "OK F2 A b c = A b c"]
  })
}

test "a folder that's removed as a station asks for it is either sent or gone, and never both" {
  with_server(() => {
    make_edits(["ADD F1 A b c"])
    sign_in("s1")
    replies = simulate(
      only: [],
      () => tasks.all(() => send("ann", "REMOVE F1"), () => send("s1", "NEXT 1")),
    )
    folder = send("ann", "FOLDER F1")
    was_sent =
      replies == ("ERR taken", "OK F1 A b c = A b c") and folder.starts_with("OK F1 out s1")
    was_removed = replies == ("OK", "NONE") and folder == "ERR missing"
    expect was_sent or was_removed
  })
}

test "a request that's repeated while the first is being saved isn't confirmed early" {
  request = each("SETTLE A a a", "NAME A A A", "NAME B b b")
  with_server(() => {
    make_edits(["NAME A a a", "DISPUTE A a a"])
    sign_in("bo")
    set_disk_fault(:slow(1s))

    // The second finds nothing left to change, but a power failure could still undo the first.
    for curator in curators {
      expect write_bytes(curator, "{request}\n", 100ms).bytes().is_empty()
    }

    for curator in curators { expect receive(curator) == "OK" }
  })
}
