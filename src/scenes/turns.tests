// Stations get folders in the order that they asked. On a slow disk, they ask while other changes
// are still being saved.
import tasks
import server/scenarios { set_disk_fault, wait, write_bytes }
import ../main { damage, make_edits, receive, send, send_ahead, sign_in_all, with_server }
import ../sample_clients { sign_in_line, stations }

with scenarios

fn replies_to_stations() -> List<Text> {
  wait(30s)
  stations.map(station => receive(station))
}

test "a station that just misses the last folder gets the next one, ahead of a later station" {
  with_server(() => {
    sign_in_all(stations)
    make_edits(["ADD F1 A a a"])

    set_disk_fault(:slow(1s))
    for station in ["s1", "s2"] { send_ahead(station, "NEXT") }
    send_ahead("ann", "ADD F2 B b b")
    send_ahead("s3", "NEXT")
    expect replies_to_stations() == ["OK F1 A a a = A a a", "OK F2 B b b = B b b", ""]
  })
}

test "a station whose own folder has just been disputed goes to the back of the line" {
  with_server(() => {
    sign_in_all(stations + ["bo"])
    make_edits(["ADD F1 A a a"])
    expect send("s2", "NEXT") == "OK F1 A a a = A a a"
    expect send("s1", "NEXT") == ""

    set_disk_fault(:slow(1s))
    send_ahead("ann", "DISPUTE A a a")
    send_ahead("bo", "ADD F2 B b b")
    send_ahead("s2", "NEXT")
    expect replies_to_stations() == ["OK F2 B b b = B b b", "", ""]
  })
}

test "a station that won't wait still gets a folder, if there's one to spare for it" {
  with_server(() => {
    sign_in_all(stations)
    make_edits(["NAME A a a", "DISPUTE A a a"])
    for number in 1..=3 { make_edits(["ADD F{number} A a a"]) }
    for station in ["s1", "s2"] { expect send(station, "NEXT") == "" }

    set_disk_fault(:slow(1s))
    expect write_bytes("ann", "SETTLE A a a\n", 10s).bytes() == "OK\n"
    send_ahead("s3", "NEXT 0")
    expect replies_to_stations() == [1, 2, 3].map(number => "OK F{number} A a a = A a a")
  })
}

// Before the stations ask, one of them may have F0 as its own, and F1 may be in stock.
type Interruption = add | remove_stock | dispute_stock | dispute_own | settle_own
type Interruptions = List<Interruption> where it.size <= 3

fn Interruption.line(self, number: Int) -> Text {
  match self {
    :add => "ADD N{number} C c c"
    :remove_stock => "REMOVE F1"
    :dispute_stock => "DISPUTE B b b"
    :dispute_own => "DISPUTE A a a"
    :settle_own => "SETTLE A a a"
  }
}

type Place = Int where 0 <= it < 3

test "no station is passed in line or left waiting, whatever is being saved as it asks" (
  owner: Place?,
  has_stock: Bool,
  edits_before: [Interruptions; 3],
) {
  with_server(() => {
    sign_in_all(stations)
    make_edits(["NAME A a a", "NAME B b b"])
    if owner is some(place) {
      make_edits(["ADD F0 A a a"])
      expect send(stations[place], "NEXT") == "OK F0 A a a = A a a"
    }

    if has_stock { make_edits(["ADD F1 B b b"]) }

    // Each edit has a connection of its own, so that it doesn't wait for the one before.
    set_disk_fault(:slow(2s))
    var edit_count = 0, replies = List<Text>()
    for place, station in stations {
      for interruption in edits_before[place] {
        edit_count += 1
        _ = write_bytes("editor {edit_count}", "{sign_in_line("bo")}\n", 1s)
        _ = write_bytes("editor {edit_count}", "{interruption.line(edit_count)}\n", 10ms)
      }

      replies.push(write_bytes(station, "NEXT\n", 50ms).bytes().utf8_lossy())
    }

    for place, late_reply in replies_to_stations() { replies[place].add(late_reply) }
    for place, reply in replies {
      if reply.starts_with("OK ") { continue }
      expect reply.is_empty() and send("ann", "COUNT").starts_with("OK waiting=0 ")

      // A station needs nothing from the queue while its own folder is released, however briefly.
      if owner == place and edits_before.any(edits => edits.has(:settle_own)) { continue }
      expect replies[place..].all(later => later.is_empty() or later.starts_with("OK F0 "))
    }
  })
}

test "a station is told NONE only if the stations ahead of it leave no folder for it" {
  (ahead, folder_count) = (each(0..3), each(0..=3))
  (sync_time, seconds) = (each(100ms, 3s), each(0, 1))
  with_server(() => {
    sign_in_all(stations)
    make_edits(["NAME A a a", "DISPUTE A a a"])
    for number in 0..folder_count { make_edits(["ADD F{number} A a a"]) }
    for station in stations[..ahead] { send_ahead(station, "NEXT") }

    set_disk_fault(:slow(sync_time))
    expect write_bytes("ann", "SETTLE A a a\n", 30s).bytes() == "OK\n"
    reply = write_bytes(stations[ahead], "NEXT {seconds}\n", 30s).bytes()
    expect reply == if ahead < folder_count { "OK F{ahead} A a a = A a a\n" } else { "NONE\n" }
  })
}

test "a repaired folder doesn't let its station pass another in line, and isn't kept from it" {
  // The repaired folder R sorts after the new ones if their epithet is a, and before them if it's
  // c.
  (epithet, new_count) = (each("a", "c"), each(0..=2))
  sync_time = each(100ms, 3s)
  (is_settled_first, seconds) = each((true, 0), (true, 60), (false, 60))
  with_server(() => {
    sign_in_all(["s1", "s2"])
    make_edits(["ADD R A g b"])
    damage("R")
    make_edits(["DISPUTE A g", "REPAIRED R"])
    for number in 0..new_count { make_edits(["ADD N{number} A g {epithet}"]) }
    send_ahead("s2", "NEXT")

    set_disk_fault(:slow(sync_time))
    if is_settled_first {
      expect write_bytes("ann", "SETTLE A g\n", 30s).bytes() == "OK\n"
    } else {
      send_ahead("ann", "SETTLE A g")
    }

    reply = write_bytes("s1", "NEXT {seconds}\n", 30s).bytes().utf8_lossy()
    expect reply.starts_with(if epithet == "a" and new_count == 2 { "OK N1 " } else { "OK R " })

    wait(30s)
    expect receive("s2") == if new_count > 0 { "OK N0 A g {epithet} = A g {epithet}" } else { "" }
  })
}

test "stations that ask at once without waiting all get folders, in whatever order they're run" {
  with_server(() => {
    for number in 1..=3 { make_edits(["ADD F{number} A a a"]) }
    sign_in_all(stations)
    replies = simulate(only: [], () => tasks.map(stations, station => send(station, "NEXT 0")))
    expect replies.sorted() == [1, 2, 3].map(number => "OK F{number} A a a = A a a")
  })
}
