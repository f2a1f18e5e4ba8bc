// What the server logs about folders whose station can't sign in any more.
import server/scenarios { checkpoint }
import ../main {
  damage, image, make_edits, reconnect, restart_with, send, sign_in, take_folder, with_server,
}
import ../sample_clients { token, token_list }

with scenarios

// Restarts the server with just these stations, and returns what it logs about stranded folders.
pub fn restart_with_stations(names: [Text]) -> List<Text> {
  since = checkpoint()
  restart_with(["STATIONS={token_list(names)}"])
  since.log_lines().filter(line => line.contains("stranded"))
}

test "the log says when renaming a station strands its folders, and the old name frees them" {
  with_server(() => {
    sign_in("s1")
    for number in 1..=3 { make_edits(["ADD F{number} Poaceae Poa annua"]) }
    image("F1")
    damage("F2")
    take_folder("F3")
    make_edits(["REPAIRED F2"])

    expect restart_with_stations(["S1"]) == ["stranded station=s1 folders=2"]
    expect send("S1", "STATION {token("S1")}") == "OK S1"
    expect send("S1", "NEXT 0") == "NONE" and send("S1", "IMAGED F3") == "ERR unsent"

    expect restart_with_stations(["s1"]).is_empty()
    reconnect("s1")
    for id in ["F3", "F2"] { image(id) }

    expect restart_with_stations(["S1"]).is_empty()
  })
}

test "a damaged folder is only logged as stranded at the start after its repair" {
  with_server(() => {
    sign_in("s1")
    make_edits(["ADD F1 Poaceae Poa annua"])
    damage("F1")

    since = checkpoint()
    expect restart_with_stations(["s2"]).is_empty()
    make_edits(["REPAIRED F1"])
    expect not since.was_logged("stranded")
    expect restart_with_stations(["s2"]) == ["stranded station=s1 folders=1"]
  })
}

test "the log shows a stranded station's name as it was given, even if a curator now has it" {
  name = each("bo", "north@kew", "a=b\\c", "n".repeat(255))
  with_server(() => {
    restart_with(["STATIONS={name}:{token("s1")}"])
    make_edits(["ADD F1 A b c"])
    expect send("s1", "STATION {token("s1")}") == "OK {name}"
    expect send("s1", "NEXT 0") == "OK F1 A b c = A b c"
    expect restart_with_stations(["s1"]) == ["stranded station={name} folders=1"]
  })
}
