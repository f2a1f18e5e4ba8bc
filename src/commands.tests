import ./samples { request, state_after }

fn asters() -> State {
  state_after([
    "SYNONYM Compositae Aster laevis = Asteraceae Aster laevis",
    "SYNONYM Asteraceae Aster laevis = Asteraceae Symphyotrichum laeve",
  ])
}

test "a chain ends at the accepted name, and shows each name as it was first spelled" {
  var state = asters()
  expect request(edit state, "CHAIN COMPOSITAE ASTER LAEVIS")
    == "OK 3\nCompositae Aster laevis\nAsteraceae Aster laevis\nAsteraceae Symphyotrichum laeve"
  expect request(edit state, "CHAIN Poaceae Poa annua") == "ERR missing"
}

test "an edit that would make a loop is refused" {
  var state = asters()
  target = each(
    "Compositae Aster laevis",
    "Asteraceae Aster laevis",
    "Asteraceae Symphyotrichum laeve",
    "asteraceae symphyotrichum ×laeve",
  )
  expect request(edit state, "SYNONYM Asteraceae Symphyotrichum laeve = {target}") == "ERR cycle"
}

test "a link can be reversed once its name has been accepted again" {
  var state = asters()
  expect request(edit state, "ACCEPT Asteraceae Aster laevis") == "OK"
  expect request(edit state, "SYNONYM Asteraceae Symphyotrichum laeve = Asteraceae Aster laevis")
    == "OK"
  expect request(edit state, "CHAIN Compositae Aster laevis")
    == "OK 2\nCompositae Aster laevis\nAsteraceae Aster laevis"
}

test "a synonym needs two whole names, and only a known name can be accepted" {
  var state = asters()
  for line in [
    "SYNONYM",
    "SYNONYM A b c D e f",
    "SYNONYM A b c =",
    "SYNONYM A b c = D e f = G h i",
  ] {
    expect request(edit state, line) == "ERR bad"
  }

  expect request(edit state, "ACCEPT Poaceae Poa annua") == "ERR missing"
}

test "a chain shows which of its names are disputed" {
  var state = asters()
  expect request(edit state, "DISPUTE Asteraceae Aster laevis") == "OK"
  expect request(edit state, "CHAIN Compositae Aster laevis")
    == "OK 3\nCompositae Aster laevis\nAsteraceae Aster laevis disputed\nAsteraceae Symphyotrichum laeve"
  expect request(edit state, "SETTLE Poaceae Poa annua") == "ERR missing"
}
