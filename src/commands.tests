import ./samples { expect_each, expect_replies, request, state_after, station_request }

fn asters() -> State {
  state_after([
    "SYNONYM Compositae Aster laevis = Asteraceae Aster laevis",
    "SYNONYM Asteraceae Aster laevis = Asteraceae Symphyotrichum laeve",
  ])
}

test "a chain ends at the accepted name, and shows each name as it was first spelled" {
  var state = asters()
  expect request(edit state, "CHAIN COMPOSITAE ASTER LAEVIS")
    == "OK 3\nCompositae Aster laevis\nAsteraceae Aster laevis\nAsteraceae Symphyotrichum laeve"
  expect request(edit state, "CHAIN Poaceae Poa annua") == "ERR missing"
}

test "an edit that would make a loop is refused" {
  var state = asters()
  target = each(
    "Compositae Aster laevis",
    "Asteraceae Aster laevis",
    "Asteraceae Symphyotrichum laeve",
    "asteraceae symphyotrichum ×laeve",
  )
  expect request(edit state, "SYNONYM Asteraceae Symphyotrichum laeve = {target}") == "ERR cycle"
}

test "a link can be reversed once its name has been accepted again" {
  var state = asters()
  expect request(edit state, "ACCEPT Asteraceae Aster laevis") == "OK"
  expect request(edit state, "SYNONYM Asteraceae Symphyotrichum laeve = Asteraceae Aster laevis")
    == "OK"
  expect request(edit state, "CHAIN Compositae Aster laevis")
    == "OK 2\nCompositae Aster laevis\nAsteraceae Aster laevis"
}

test "a synonym needs two whole names, and only a known name can be accepted" {
  var state = asters()
  expect_each(edit state, "ERR bad", [
    "SYNONYM",
    "SYNONYM A b c D e f",
    "SYNONYM A b c =",
    "SYNONYM A b c = D e f = G h i",
  ])

  expect request(edit state, "ACCEPT Poaceae Poa annua") == "ERR missing"
}

test "a chain shows which of its names are disputed" {
  var state = asters()
  expect request(edit state, "DISPUTE Asteraceae Aster laevis") == "OK"
  expect request(edit state, "CHAIN Compositae Aster laevis")
    == "OK 3\nCompositae Aster laevis\nAsteraceae Aster laevis disputed\nAsteraceae Symphyotrichum laeve"
  expect request(edit state, "SETTLE Poaceae Poa annua") == "ERR missing"
}

test "a dispute is refused if it drops an accent, or takes a joined x for a hybrid sign" {
  var state =
    state_after(["ADD F1 Isoetaceae Isoëtes lacustris", "ADD F2 Lamiaceae Mentha xpiperita"])
  for name in ["Isoetaceae Isoetes lacustris", "Lamiaceae Mentha x piperita"] {
    expect request(edit state, "DISPUTE {name}") == "ERR missing"
  }

  expect request(edit state, "COUNT") == "OK waiting=2 held=0 out=0 imaged=0 damaged=0"
}

test "a dispute holds the folders of another spelling only once that's made a synonym" {
  (disputed, other) = ("Isoetaceae Isoëtes lacustris", "Isoetaceae Isoetes lacustris")
  var state = state_after(["ADD F1 {disputed}", "ADD F2 {other}", "DISPUTE {disputed}"])
  expect request(edit state, "FOLDER F2") == "OK F2 waiting - {other} = {other}"
  expect request(edit state, "SYNONYM {other} = {disputed}") == "OK"
  expect request(edit state, "FOLDER F2") == "OK F2 held - {other} = {disputed}"
}

test "a known name can be disputed, and disputed again, even if it has no folders" {
  var state = state_after([
    "ADD F1 Poaceae Poa annua",
    "REMOVE F1",
    "SYNONYM Poaceae Poa supina = Poaceae Ochlopoa supina",
  ])
  for name in ["Poaceae Poa annua", "Poaceae Poa supina", "Poaceae Ochlopoa supina"] {
    for _ in 0..2 { expect request(edit state, "DISPUTE {name}") == "OK" }
  }
}

test "a respelled name keeps its link, its synonyms and its dispute" {
  var state = state_after([
    "ADD F1 aceraceae acer rubrum",
    "SYNONYM aceraceae acer rubrum = sapindaceae acer rubrum",
    "DISPUTE aceraceae acer rubrum",
    "NAME Aceraceae Acer rubrum",
  ])
  expect request(edit state, "CHAIN aceraceae acer rubrum")
    == "OK 2\nAceraceae Acer rubrum disputed\nsapindaceae acer rubrum"
  expect request(edit state, "NAME Sapindaceae Acer rubrum") == "OK"
  expect request(edit state, "FOLDER F1")
    == "OK F1 held - Aceraceae Acer rubrum = Sapindaceae Acer rubrum"
}

test "NAME records a new name as accepted, can be repeated, and can take a hybrid sign away" {
  var state = State.new()
  for (typed, shown) in [
    ("Rosaceae Rosa x alba", "Rosaceae Rosa ×alba"),
    ("Rosaceae Rosa x alba", "Rosaceae Rosa ×alba"),
    ("Rosaceae Rosa alba", "Rosaceae Rosa alba"),
  ] {
    expect request(edit state, "NAME {typed}") == "OK"
    expect request(edit state, "CHAIN ROSACEAE ROSA ALBA") == "OK 1\n{shown}"
  }
}

test "a name that a move records is spelled from the move, and from the old name at that time" {
  var state = state_after([
    "NAME sapindaceae acer negundo",
    "NAME ACERACEAE ACER NEGUNDO",
    "NAME ACERACEAE ACER FREEMANII",
    "NAME Aceraceae Acer x freemanii",
    "MOVE aceraceae acer = x Sapindaceae",
    "NAME Aceraceae Acer freemanii",
  ])
  expect request(edit state, "CHAIN Aceraceae Acer freemanii")
    == "OK 2\nAceraceae Acer freemanii\n×Sapindaceae Acer ×freemanii"
  expect request(edit state, "CHAIN Aceraceae Acer negundo")
    == "OK 2\nACERACEAE ACER NEGUNDO\nsapindaceae acer negundo"
}

test "a synonym in a moved genus records its target's chain, and nothing for its own name" {
  var state = state_after(["NAME A g a", "MOVE A g = B", "SYNONYM A g new = A g target"])
  expect request(edit state, "CHAIN A g new") == "OK 3\nA g new\nA g target\nB g target"
  expect_each(edit state, "ERR missing", [
    "CHAIN B g new",
    "ACCEPT A g unknown",
    "DISPUTE A g unknown",
  ])

  for name in ["A g new", "A g target"] {
    expect request(edit state, "ACCEPT {name}") == "ERR moved"
  }
}

test "moves can't lead back to a family, even if no name's chain would follow them" {
  var state = state_after([
    "SYNONYM A g a = Z z z",
    "SYNONYM B g a = Z z z",
    "SYNONYM C g a = Z z z",
    "MOVE A g = B",
    "MOVE B g = C",
  ])
  for family in ["A", "b", "×C"] {
    expect request(edit state, "MOVE C g = {family}") == "ERR cycle"
  }
}

test "a move is refused if its names would loop through each other's links" {
  var state = state_after(["SYNONYM B g a = A g b", "SYNONYM B g b = A g a"])
  expect request(edit state, "MOVE A g = B") == "ERR cycle"
}

test "a second move is judged without the first, whose links would make a loop with its own" {
  var state =
    state_after(["SYNONYM B g b = A g a", "SYNONYM C g a = A g b", "MOVE A g = B", "MOVE A g = C"])
  expect request(edit state, "CHAIN B g b") == "OK 5\nB g b\nA g a\nC g a\nA g b\nC g b"
}

test "a name's own link wins over a move, and what the move recorded is still known after it" {
  var state = state_after([
    "ADD F1 Aceraceae Acer dasycarpum",
    "SYNONYM Aceraceae Acer dasycarpum = Aceraceae Acer saccharinum",
    "MOVE Aceraceae Acer = Sapindaceae",
  ])
  expect request(edit state, "CHAIN Aceraceae Acer dasycarpum")
    == "OK 3\nAceraceae Acer dasycarpum\nAceraceae Acer saccharinum\nSapindaceae Acer saccharinum"
  expect request(edit state, "CHAIN Sapindaceae Acer dasycarpum") == "ERR missing"
  expect request(edit state, "ACCEPT Aceraceae Acer dasycarpum") == "ERR moved"

  for _ in 0..2 { expect request(edit state, "UNMOVE Aceraceae Acer") == "OK" }
  expect request(edit state, "FOLDER F1")
    == "OK F1 waiting - Aceraceae Acer dasycarpum = Aceraceae Acer saccharinum"
  expect request(edit state, "CHAIN Sapindaceae Acer saccharinum")
    == "OK 1\nSapindaceae Acer saccharinum"
}

test "a move and a synonym can't make a loop together, whichever comes first" {
  move = "MOVE Aceraceae Acer = Sapindaceae"
  link_back = "SYNONYM Sapindaceae Acer negundo = Aceraceae Acer negundo"
  var state = state_after(["NAME Aceraceae Acer rubrum"])
  expect_replies(edit state, [
    ("MOVE Aceraceae Acer = aceraceae", "ERR cycle"),
    (move, "OK"),
    ("MOVE Sapindaceae Acer = Aceraceae", "ERR cycle"),
    (link_back, "ERR cycle"),
    ("CHAIN Aceraceae Acer negundo", "ERR missing"),
    ("UNMOVE Aceraceae Acer", "OK"),
    (link_back, "OK"),
    (move, "ERR cycle"),
    ("GENUS Aceraceae Acer", "OK moved=- disputed=no"),
  ])
}

test "a chain follows one move after another, and a second move replaces the first" {
  var state = state_after([
    "ADD F1 Liliaceae Allium ursinum",
    "MOVE Liliaceae Allium = ALLIACEAE",
    "MOVE Alliaceae Allium = Amaryllidaceae",
    "NAME Liliaceae Allium cepa",
  ])
  expect request(edit state, "CHAIN Liliaceae Allium cepa")
    == "OK 3\nLiliaceae Allium cepa\nALLIACEAE Allium cepa\nAmaryllidaceae Allium cepa"

  expect request(edit state, "MOVE Liliaceae Allium = AMARYLLIDACEAE") == "OK"
  expect request(edit state, "CHAIN Liliaceae Allium cepa")
    == "OK 2\nLiliaceae Allium cepa\nAmaryllidaceae Allium cepa"
  expect request(edit state, "GENUS liliaceae allium") == "OK moved=AMARYLLIDACEAE disputed=no"
}

test "a move neither closes a genus's dispute nor copies it, and nor does ending the move" {
  var state = state_after(["ADD old A g a", "ADD new B g a", "DISPUTE A g"])
  for (line, moved) in [("MOVE A g = B", "B"), ("UNMOVE A g", "-")] {
    expect request(edit state, line) == "OK"
    expect request(edit state, "GENUS A g") == "OK moved={moved} disputed=yes"
    expect request(edit state, "GENUS B g") == "OK moved=- disputed=no"
    expect request(edit state, "LIST waiting") == "OK 1\nnew waiting - B g a = B g a"
  }
}

// Has a folder of each status, whose id is that status.
fn one_of_each() -> State {
  var state = state_after([
    "ADD imaged A a a",
    "ADD damaged B b b",
    "ADD out C c c",
    "ADD waiting D d d",
    "ADD held E e e",
    "SYNONYM E e e = F f f",
    "DISPUTE F f f",
  ])
  for station in ["s1", "s2", "s3"] { _ = state.hand_out(station) }
  state.report("imaged", "s1", :imaged)
  state.report("damaged", "s2", :damaged)
  state
}

test "a folder is shown with its status, its station and its names" {
  var state = one_of_each()
  (status, line) = each(
    ("imaged", "imaged imaged s1 A a a = A a a"),
    ("damaged", "damaged damaged s2 B b b = B b b"),
    ("out", "out out s3 C c c = C c c"),
    ("waiting", "waiting waiting - D d d = D d d"),
    ("held", "held held - E e e = F f f"),
  )
  expect request(edit state, "FOLDER {status}") == "OK {line}"
  expect request(edit state, "LIST {status}") == "OK 1\n{line}"
}

test "a folder can be removed only until it's handed out" {
  var state = one_of_each()
  for id in ["out", "imaged", "damaged"] {
    expect request(edit state, "REMOVE {id}") == "ERR taken"
  }

  expect request(edit state, "REMOVE waiting") == "OK"
  expect request(edit state, "FOLDER waiting") == "ERR missing"
  expect request(edit state, "COUNT") == "OK waiting=0 held=1 out=1 imaged=1 damaged=1"
}

test "only a damaged folder can be repaired, and it then waits with its station and its label" {
  var state = one_of_each()
  for id in ["waiting", "held", "out", "imaged"] {
    expect request(edit state, "REPAIRED {id}") == "ERR undamaged"
  }

  expect request(edit state, "REPAIRED damaged") == "OK"
  expect_replies(edit state, [
    ("REPAIRED damaged", "ERR undamaged"),
    ("REMOVE damaged", "ERR taken"),
    ("ADD damaged Z z z", "ERR exists"),
    ("LIST waiting", "OK 2\ndamaged waiting s2 B b b = B b b\nwaiting waiting - D d d = D d d"),
    ("LIST damaged", "OK 0"),
    ("DISPUTE B b b", "OK"),
    ("FOLDER damaged", "OK damaged held s2 B b b = B b b"),
    ("COUNT", "OK waiting=1 held=2 out=1 imaged=1 damaged=0"),
  ])
}

test "a report on a repaired folder gets the reply that it got before, and changes nothing" {
  (station, line, reply) = each(
    ("s2", "DAMAGED damaged", "OK"),
    ("s2", "IMAGED damaged", "ERR reported"),
    ("s1", "DAMAGED damaged", "ERR unsent"),
    ("s1", "IMAGED damaged", "ERR unsent"),
  )
  var state = one_of_each()
  expect station_request(edit state, station, line) == reply
  expect request(edit state, "REPAIRED damaged") == "OK"
  expect station_request(edit state, station, line) == reply
  expect request(edit state, "FOLDER damaged") == "OK damaged waiting s2 B b b = B b b"
}

test "a list comes a hundred folders at a time" {
  var state = State.new()
  for number in 100..=200 { expect request(edit state, "ADD {number} A b c") == "OK" }
  first_page = request(edit state, "LIST waiting")
  expect first_page.starts_with("OK 100\n100 ") and first_page.lines()[100].starts_with("199 ")
  expect request(edit state, "LIST waiting 199") == "OK 1\n200 waiting - A b c = A b c"
  expect request(edit state, "LIST lost") == "ERR bad"
}

// ## A name's letters

type Kind = latin | greek_or_cyrillic | other_letter | no_letter

// Each character's kind is copied by hand from Unicode's tables.
table Character | text: Str  | kind: Kind {
  a             | "a"        | :latin
  e_diaeresis   | "Ë"        | :latin
  kelvin        | "\u{212a}" | :latin
  omicron       | "\u{3bf}"  | :greek_or_cyrillic
  mu            | "\u{3bc}"  | :greek_or_cyrillic
  es            | "\u{421}"  | :greek_or_cyrillic
  micro         | "\u{b5}"   | :other_letter  // It has no script, but is mu once case is ignored.
  hangul        | "각"       | :other_letter
  digit         | "1"        | :no_letter
  hyphen        | "-"        | :no_letter
  titlo         | "\u{483}"  | :no_letter  // This mark is Cyrillic.
  subscript     | "\u{345}"  | :no_letter  // This one is an iota once case is ignored.
}

type Sign = no_sign | joined | small_x | capital_x
data Word { sign: Sign, first: Character, second: Character? }

fn Word.characters(self) -> List<Character> {
  if @second is some(second) { [@first, second] } else { [@first] }
}

fn Word.typed(self) -> Text {
  sign = match @sign {
    :no_sign => ""
    :joined => "×"
    :small_x => "x "
    :capital_x => "X "
  }

  "{sign}{@characters().map(character => character.text).join("")}"
}

fn typed(words: [Word]) -> Text { words.map(word => word.typed()).join(" ") }

fn has_kind(words: [Word], kind: Kind) -> Bool {
  words.any(word => word.characters().any(character => character.kind == kind))
}

fn mixes(words: [Word]) -> Bool {
  has_kind(words, :latin) and has_kind(words, :greek_or_cyrillic)
}

test "a name is refused exactly where it's mixed and would be a label or a target" (
  words: [Word; 3],
  is_known: Bool,
) {
  name = typed(words)
  var state = state_after(["NAME Z z z"])
  if is_known { expect request(edit state, "SYNONYM {name} = Z z z") == "OK" }

  for line in ["ADD F1 {name}", "NAME {name}", "SYNONYM Y y y = {name}"] {
    var draft = copy state
    expect request(edit draft, line) == if mixes(words) { "ERR bad" } else { "OK" }
  }

  for subject in ["CHAIN {name}", "GENUS {typed(words[..2])}"] {
    expect request(edit state, subject).starts_with(if is_known { "OK " } else { "ERR missing" })
  }

  reply = if is_known { "OK" } else { "ERR missing" }
  expect_each(edit state, reply, [
    "ACCEPT {name}",
    "DISPUTE {name}",
    "SETTLE {name}",
    "DISPUTE {typed(words[..2])}",
    "SETTLE {typed(words[..2])}",
    "UNMOVE {typed(words[..2])}",
  ])
}

test "a move is refused exactly when the genus's second word and the new family are mixed" (
  genus: [Word; 2],
  family: Word,
) {
  // The last letter keeps the new family apart from the old.
  var state = state_after(["SYNONYM {typed(genus)} a = Z z z"])
  expect request(edit state, "MOVE {typed(genus)} = {family.typed()}나")
    == if mixes([genus[1], family]) { "ERR bad" } else { "OK" }
}

test "a move needs a letter in its family, so GENUS never shows one as it shows none" (
  family: Word,
) {
  var state = state_after(["NAME Z 1 z"])
  unmoved = request(edit state, "GENUS Z 1")
  has_letter = family.characters().any(character => character.kind is not :no_letter)
  is_family = has_letter and not mixes([family])
  expect request(edit state, "MOVE Z 1 = {family.typed()}")
    == if is_family { "OK" } else { "ERR bad" }
  expect (request(edit state, "GENUS Z 1") == unmoved) == not is_family
}

test "a folder isn't added under a known mixed name by spelling it another way" {
  var state = state_after(["SYNONYM A b \u{3bc} = A b c"])
  expect request(edit state, "ADD F1 A b \u{b5}") == "ERR bad"
}
