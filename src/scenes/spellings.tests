// Respelled names, and names with look-alike letters.
import server/scenarios
import ../main { expect_each, make_edits, restart, send, sign_in_all, with_server, Stop }

with scenarios

pub const mixed_canina = "Rosaceae Rosa \u{441}\u{430}nina"  // Its "ca" is Cyrillic.
const cyrillic_poa = "\u{420}\u{43e}\u{430}"

test "a name that mixes Latin letters with Greek or Cyrillic ones is refused" {
  with_server(() => {
    make_edits(["ADD F1 Rosaceae Rosa canina"])
    expect_each("ann", "ERR bad", [
      "ADD F2 {mixed_canina}",
      "ADD F2 Poaceae {cyrillic_poa} annua",
      "NAME Rosaceae R\u{3bf}sa canina",
      "SYNONYM Rosaceae Rosa canina = {mixed_canina}",
      "MOVE Rosaceae Rosa = {cyrillic_poa}",
    ])

    expect send("ann", "CHAIN {mixed_canina}") == "ERR missing"
    make_edits([
      "ADD F2 Isoetaceae Isoëtes lacustris",
      "ADD F3 {cyrillic_poa} {cyrillic_poa} x {cyrillic_poa}",
    ])
    expect send("ann", "COUNT") == "OK waiting=3 held=0 out=0 imaged=0 damaged=0"
  })
}

test "a new spelling shows on a folder that's out or reported, and is kept through a restart" {
  (capitals, respelled) = ("LAMIACEAE MENTHA PIPERITA", "Lamiaceae Mentha ×piperita")
  stop = each(Stop.all)
  with_server(() => {
    sign_in_all(["s1", "s2"])
    make_edits(["ADD F1 {capitals}"])
    expect send("s1", "NEXT 0") == "OK F1 {capitals} = {capitals}"
    make_edits(["NAME Lamiaceae Mentha x piperita"])
    expect send("s1", "NEXT 0") == "OK F1 {respelled} = {respelled}"
    expect send("s1", "IMAGED F1") == "OK"
    make_edits(["ADD F2 lamiaceae mentha piperita"])

    restart(stop, ["ann", "s1", "s2"])
    expect send("ann", "FOLDER F1") == "OK F1 imaged s1 {respelled} = {respelled}"
  })
}
