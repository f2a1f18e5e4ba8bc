fn name(text: Str) -> Name? { parse(text.words().list()) }

fn key(text: Str) -> Key { name(text)?.key else panic("it isn't a name") }

test "case and hybrid signs don't make a different name" {
  typed = each(
    "LAMIACEAE mentha PIPERITA",
    "Lamiaceae Mentha ×piperita",
    "Lamiaceae Mentha × piperita",
    "Lamiaceae Mentha x piperita",
    "Lamiaceae X Mentha piperita",
    "Lamiaceae ×Mentha piperita",
  )
  expect key(typed) == key("Lamiaceae Mentha piperita")
}

test "an x that begins a word is a letter" {
  expect key("Rosaceae Rosa xanthina").epithet == "xanthina"
}

test "a spelling keeps its case, and joins each hybrid sign to its word" {
  expect name("Lamiaceae  Mentha x piperita")?.spelling == "Lamiaceae Mentha ×piperita"
}

test "an accent counts, however it's typed" {
  expect key("Isoetaceae Isoe\u{308}tes lacustris") == key("Isoetaceae ISOËTES lacustris")
  expect key("Isoetaceae Isoetes lacustris") != key("Isoetaceae Isoëtes lacustris")
}

test "names sort by family, then genus, then epithet" {
  in_order = [
    "asteraceae Zinnia elegans",
    "Isoetaceae Isoetes velata",
    "Isoetaceae Isoëtes lacustris",
    "Isoetaceae Isolepis cernua",
    "Poaceae Poa trivialis",
    "Poaceae Poa-x annua",
    "Rosaceae Rosa ×alba",
    "Rosaceae rosa Canina",
    "ROSACEAE ×Sorbaronia alpina",
    "Rosaceae Sorbus aria",
  ]
  for i in 1..in_order.size { expect key(in_order[i - 1]) < key(in_order[i]) }
}

test "anything but three plain words is refused" {
  typed = each(
    "",
    "Rosa canina",
    "Rosaceae Rosa canina L.",
    "Rosaceae Rosa x",
    "Rosaceae Rosa canina ×",
    "Rosaceae Rosa ××",
    "Rosaceae Rosa can\u{200b}ina",
    "Rosaceae Rosa can\u{34f}ina",
    "Rosaceae Rosa canina\u{a0}",
    "Rosaceae Rosa \u{1b}canina",
  )
  expect name(typed) is none
}

expect name("Rosaceae Rosa {"a".repeat(64)}") is not none
expect name("Rosaceae Rosa {"a".repeat(65)}") is none
