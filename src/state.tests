import ./samples { request, state_after }

// Has one station photograph all that it can get, and returns the ids in order.
fn image_all(edit state: State) -> List<Text> {
  var ids = List<Text>()
  while state.hand_out("s1") is some(id) {
    state.report(id, "s1", :imaged)
    ids.push(id)
  }

  ids
}

test "folders go out by family, genus and epithet, and then by id" {
  var state = state_after([
    "ADD 6 Rosaceae ×Sorbaronia alpina",
    "ADD 5b Rosaceae Rosa canina",
    "ADD 5a rosaceae rosa CANINA",
    "ADD 4 Rosaceae Rosa x alba",
    "ADD 7 Rosaceae Sorbus aria",
    "ADD 9 asteraceae Zinnia elegans",
  ])
  expect image_all(edit state) == ["9", "4", "5a", "5b", "6", "7"]
}

test "a folder sorts by the end of its chain, whether it was added before the links or after" {
  var state = state_after([
    "ADD early Aceraceae Acer rubrum",
    "ADD rose Rosaceae Rosa canina",
    "SYNONYM Aceraceae Acer rubrum = Aceraceae Rufacer rubrum",
    "SYNONYM Aceraceae Rufacer rubrum = Sapindaceae Acer rubrum",
    "ADD late Aceraceae Acer rubrum",
  ])
  var linked = copy state
  expect image_all(edit linked) == ["rose", "early", "late"]

  expect request(edit state, "ACCEPT Aceraceae Rufacer rubrum") == "OK"
  expect image_all(edit state) == ["early", "late", "rose"]
}

test "a station keeps its folder until it reports it" {
  var state = state_after(["ADD rose Rosaceae Rosa canina"])
  expect state.hand_out("s1") == "rose"
  expect state.hand_out("s2") is none
  expect request(edit state, "ADD grass Poaceae Poa annua") == "OK"
  expect state.hand_out("s1") == "rose"

  state.report("rose", "s1", each(Outcome.all))
  expect image_all(edit state) == ["grass"]
}

test "only its own station can report a folder, and it can repeat a report but not change it" {
  var state = state_after(["ADD rose Rosaceae Rosa canina"])
  expect state.report("tulip", "s1", :imaged) fails :missing
  expect state.report("rose", "s1", :imaged) fails :unsent
  expect state.hand_out("s1") == "rose"
  expect state.report("rose", "s2", :imaged) fails :unsent

  for _ in 0..2 { state.report("rose", "s1", :damaged) }
  expect state.report("rose", "s1", :imaged) fails :reported
  expect state.report("rose", "s2", :damaged) fails :unsent
}
