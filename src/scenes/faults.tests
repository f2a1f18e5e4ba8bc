// Crashes, disk faults and full memory. Each `simulate` runs many times, with a crash, a power
// loss, a full disk or a failed sync at each write in turn.
import runtime
import server/scenarios { checkpoint, set_disk_fault, write_bytes }
import ../main { make_edits, reconnect, restart, send, sign_in, sign_in_all, with_server }

with scenarios

test "a folder is added once, and is still there after a power failure" {
  with_server(() => {
    make_edits(["ADD F1 Rosaceae Rosa canina"])
    expect send("ann", "add F1 Poaceae Poa annua") == "ERR exists"

    restart(:power_failure, ["ann"])
    expect send("ann", "ADD F1 Rosaceae Rosa canina") == "ERR exists"
  })
}

test "whatever fails as a folder is handed out, it goes to just one station" {
  with_server(() => {
    make_edits(["ADD F1 A b c", "ADD F2 A b c"])
    sign_in("s1")
    first_reply = simulate(() => send("s1", "NEXT"))

    restart(:power_failure, ["s1"])
    sign_in("s2")
    (first, second) = ("OK F1 A b c = A b c", "OK F2 A b c = A b c")

    // The other station asks first, so it would get F1 if the server had forgotten sending it.
    replies = [send("s2", "NEXT"), send("s1", "NEXT")]
    was_dropped = replies == [first, second] and first_reply is "" | "ERR down"
    expect replies == [second, first] or was_dropped
  })
}

test "whatever fails, a dispute holds all of its folders or none, and a confirmed one is kept" {
  with_server(() => {
    make_edits(["ADD F1 A a a", "ADD F2 B b b", "SYNONYM A a a = B b b"])

    reply = simulate(() => send("ann", "DISPUTE B b b"))

    restart(:power_failure, ["ann"])
    counts = send("ann", "COUNT")
    was_saved = counts.starts_with("OK waiting=0 held=2 ")
    was_dropped = counts.starts_with("OK waiting=2 held=0 ")
    expect was_saved or (was_dropped and reply != "OK")
  })
}

test "whatever fails, a confirmed report is kept" {
  with_server(() => {
    make_edits(["ADD F1 A b c"])
    sign_in("s1")
    expect send("s1", "NEXT") == "OK F1 A b c = A b c"
    reply = simulate(() => send("s1", "DAMAGED F1"))

    restart(:power_failure, ["ann"])
    folder = send("ann", "FOLDER F1")
    was_dropped = folder == "OK F1 out s1 A b c = A b c"
    expect folder == "OK F1 damaged s1 A b c = A b c" or (was_dropped and reply != "OK")
  })
}

test "a folder isn't sent while the disk is full" {
  with_server(() => {
    make_edits(["ADD F1 A b c"])
    sign_in_all(["s1", "s2"])
    set_disk_fault(:full)
    reply = write_bytes("s1", "NEXT\n", 10s)
    expect reply.bytes() == "ERR down\n" and reply.is_closed()

    set_disk_fault(:ok)
    expect send("s2", "NEXT") == "OK F1 A b c = A b c"
  })
}

// A scene can only have its memory run out altogether. test/full_memory.py fills it by degrees.
test "once memory has run out, nothing is added, and the log says why" {
  with_server(() => {
    for number in 1..=3 { make_edits(["ADD F{number} A b c"]) }
    runtime.simulate_memory_shortage(true)

    for request in ["ADD F4 A b c", "NAME D e f", "SYNONYM D e f = A b c", "MOVE A b = D"] {
      since = checkpoint()
      expect send("ann", request) == "ERR down"
      expect since.was_logged("can't save a change: memory is full")
      reconnect("ann")
    }

    expect send("ann", "ADD F1 A b c") == "ERR exists"
    make_edits(["DISPUTE A b c", "REMOVE F3"])
    expect send("ann", "COUNT") == "OK waiting=0 held=2 out=0 imaged=0 damaged=0"
  })
}
