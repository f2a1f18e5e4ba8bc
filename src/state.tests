import ./samples { make_edits, request, state_after }

// Has one station photograph all that it can get, and returns the ids in order.
fn image_all(edit state: State) -> List<Text> {
  var ids = List<Text>()
  while state.hand_out("s1") is some(id) {
    state.report(id, "s1", :imaged)
    ids.push(id)
  }

  ids
}

test "folders go out by family, genus and epithet, and then by id" {
  var state = state_after([
    "ADD 6 Rosaceae ×Sorbaronia alpina",
    "ADD 5b Rosaceae Rosa canina",
    "ADD 5a rosaceae rosa CANINA",
    "ADD 4 Rosaceae Rosa x alba",
    "ADD 7 Rosaceae Sorbus aria",
    "ADD 9 asteraceae Zinnia elegans",
  ])
  expect image_all(edit state) == ["9", "4", "5a", "5b", "6", "7"]
}

test "a folder sorts by the end of its chain, whether it was added before the links or after" {
  var state = state_after([
    "ADD early Aceraceae Acer rubrum",
    "ADD rose Rosaceae Rosa canina",
    "SYNONYM Aceraceae Acer rubrum = Aceraceae Rufacer rubrum",
    "SYNONYM Aceraceae Rufacer rubrum = Sapindaceae Acer rubrum",
    "ADD late Aceraceae Acer rubrum",
  ])
  var linked = copy state
  expect image_all(edit linked) == ["rose", "early", "late"]

  expect request(edit state, "ACCEPT Aceraceae Rufacer rubrum") == "OK"
  expect image_all(edit state) == ["early", "late", "rose"]
}

test "a station keeps its folder until it reports it" {
  var state = state_after(["ADD rose Rosaceae Rosa canina"])
  expect state.hand_out("s1") == "rose"
  expect state.hand_out("s2") is none
  expect request(edit state, "ADD grass Poaceae Poa annua") == "OK"
  expect state.hand_out("s1") == "rose"

  state.report("rose", "s1", each(Outcome.all))
  expect image_all(edit state) == ["grass"]
}

test "only its own station can report a folder, and it can repeat a report but not change it" {
  var state = state_after(["ADD rose Rosaceae Rosa canina"])
  expect state.report("tulip", "s1", :imaged) fails :missing
  expect state.report("rose", "s1", :imaged) fails :unsent
  expect state.hand_out("s1") == "rose"
  expect state.report("rose", "s2", :imaged) fails :unsent

  for _ in 0..2 { state.report("rose", "s1", :damaged) }
  expect state.report("rose", "s1", :imaged) fails :reported
  expect state.report("rose", "s2", :damaged) fails :unsent
}

// The chain runs from A to B to C, and each name has a folder. Z is apart from it.
fn chain_of_three() -> State {
  state_after([
    "ADD a A a a",
    "ADD b B b b",
    "ADD c C c c",
    "ADD z Z z z",
    "SYNONYM A a a = B b b",
    "SYNONYM B b b = C c c",
  ])
}

test "a dispute holds back just the folders whose chains pass through it, until it's closed" {
  (name, free, held) =
    each(("A a a", "b c z", "a"), ("b B ×b", "c z", "a b"), ("C c c", "z", "a b c"))
  var state = chain_of_three()
  expect request(edit state, "DISPUTE {name}") == "OK"
  expect image_all(edit state).join(" ") == free
  expect request(edit state, "SETTLE {name}") == "OK"
  expect image_all(edit state).join(" ") == held
}

test "a folder stays held until every dispute in its chain is closed" {
  var state = chain_of_three()
  make_edits(edit state, ["DISPUTE A a a", "DISPUTE C c c", "SETTLE C c c"])

  expect image_all(edit state) == ["b", "c", "z"]
}

test "a dispute holds back the folders that are added or linked later, and outlasts a new link" {
  var state = state_after([
    "NAME B b b",
    "DISPUTE B b b",
    "ADD b B b b",
    "ADD a A a a",
    "SYNONYM A a a = B b b",
    "SYNONYM B b b = C c c",
  ])
  expect image_all(edit state).is_empty()
}

test "a folder that's disputed while it's out stays with its station, but isn't sent again yet" {
  var state = chain_of_three()
  expect state.hand_out("s1") == "a"
  expect request(edit state, "DISPUTE C c c") == "OK"
  var reported = copy state
  reported.report("a", "s1", :imaged)

  expect image_all(edit state) == ["z"]
  expect request(edit state, "SETTLE C c c") == "OK"
  expect state.hand_out("s2") == "b"
  expect image_all(edit state) == ["a", "c"]
}

test "a genus's dispute holds back the folders whose chains pass through it, even later ones" {
  var state = chain_of_three()
  make_edits(edit state, [
    "DISPUTE b ×B",
    "ADD later B b later",
    "ADD linked L l l",
    "SYNONYM L l l = B b new",
    "ADD other-family Y b b",
    "ADD other-genus B bb b",
  ])

  expect image_all(edit state) == ["other-genus", "c", "other-family", "z"]
  expect request(edit state, "SETTLE B b") == "OK"
  expect image_all(edit state) == ["later", "linked", "a", "b"]
}

test "a genus's dispute and a name's are settled separately" {
  (first, second) = each(("B b", "B b b"), ("B b b", "B b"))
  var state = chain_of_three()
  make_edits(edit state, [
    "DISPUTE B b",
    "DISPUTE B b",
    "DISPUTE B b b",
    "SETTLE {first}",
    "SETTLE {first}",
  ])

  expect image_all(edit state) == ["c", "z"]
  expect request(edit state, "SETTLE {second}") == "OK"
  expect image_all(edit state) == ["a", "b"]
}

// ## Repairs

fn damage(edit state: State, station: Str, id: Str) {
  expect state.hand_out(station) == id
  state.report(id, station, :damaged)
}

test "a repaired folder goes out in its place, by accepted name and then by id" {
  var state = state_after(["ADD F2 Poaceae Poa annua"])
  damage(edit state, "s1", "F2")
  make_edits(edit state, [
    "ADD F1 Poaceae Poa annua",
    "ADD F3 Poaceae Poa annua",
    "ADD F4 Betulaceae Betula nana",
    "ADD F5 Rosaceae Rosa canina",
    "REPAIRED F2",
  ])

  expect image_all(edit state) == ["F4", "F1", "F2", "F3", "F5"]
}

test "several repaired folders go by their names as they now stand, and not by when they came back" {
  var state = chain_of_three()
  for id in ["a", "b", "c", "z"] { damage(edit state, "s1", id) }
  make_edits(edit state, [
    "REPAIRED c",
    "REPAIRED a",
    "REPAIRED z",
    "REPAIRED b",
    "SYNONYM Z z z = B z z",
    "ADD new B zz z",
  ])

  expect image_all(edit state) == ["z", "new", "a", "b", "c"]
}

test "a repaired folder never goes to another station, and doesn't hold one up" {
  owner = each("s", "s10", "S1")
  var state = chain_of_three()
  damage(edit state, owner, "a")
  expect request(edit state, "REPAIRED a") == "OK"
  expect image_all(edit state) == ["b", "c", "z"]
  expect state.hand_out(owner) == "a"
}
