fn name(text: Str) -> Name? { parse(text.words().list()) }

fn key(text: Str) -> Key { name(text)?.key else panic("it isn't a name") }

test "case and hybrid signs don't make a different name" {
  typed = each(
    "LAMIACEAE mentha PIPERITA",
    "Lamiaceae Mentha ×piperita",
    "Lamiaceae Mentha × piperita",
    "Lamiaceae Mentha x piperita",
    "Lamiaceae X Mentha piperita",
    "Lamiaceae ×Mentha piperita",
  )
  expect key(typed) == key("Lamiaceae Mentha piperita")
}

test "a genus is read as the first two words of a name are" {
  typed = each("Lamiaceae Mentha", "LAMIACEAE ×mentha", "x Lamiaceae X Mentha")
  expect parse_genus(typed.words().list()) == genus_of(key("Lamiaceae Mentha piperita"))
}

test "anything but two plain words isn't a genus" {
  typed = each("", "Poaceae", "Poaceae x", "Poaceae Poa x", "Poaceae Poa annua", "Poaceae P=a")
  expect parse_genus(typed.words().list()) is none
}

test "an x that begins a word is a letter" {
  expect key("Rosaceae Rosa xanthina").epithet == "xanthina"
}

test "a spelling keeps its case, and joins each hybrid sign to its word" {
  expect name("Lamiaceae  Mentha x piperita")?.spelling == "Lamiaceae Mentha ×piperita"
}

test "an accent counts, however it's typed" {
  expect key("Isoetaceae Isoe\u{308}tes lacustris") == key("Isoetaceae ISOËTES lacustris")
  expect key("Isoetaceae Isoetes lacustris") != key("Isoetaceae Isoëtes lacustris")
}

test "names sort by family, then genus, then epithet" {
  in_order = [
    "asteraceae Zinnia elegans",
    "Isoetaceae Isoetes velata",
    "Isoetaceae Isoëtes lacustris",
    "Isoetaceae Isolepis cernua",
    "Poaceae Poa trivialis",
    "Poaceae Poa-x annua",
    "Rosaceae Rosa ×alba",
    "Rosaceae rosa Canina",
    "ROSACEAE ×Sorbaronia alpina",
    "Rosaceae Sorbus aria",
  ]
  for i in 1..in_order.size { expect key(in_order[i - 1]) < key(in_order[i]) }
}

expect key("A b α") < key("A b ά") < key("A b αα")

test "anything but three plain words is refused" {
  typed = each(
    "",
    "Rosa canina",
    "Rosaceae Rosa canina L.",
    "Rosaceae Rosa x",
    "Rosaceae Rosa canina ×",
    "Rosaceae Rosa ××",
    "Rosaceae Rosa can\u{200b}ina",
    "Rosaceae Rosa can\u{34f}ina",
    "Rosaceae Rosa canina\u{a0}",
    "Rosaceae Rosa \u{1b}canina",
  )
  expect name(typed) is none
}

expect name("Rosaceae Rosa {"a".repeat(64)}") is not none
expect name("Rosaceae Rosa {"a".repeat(65)}") is none

// ## Any name

type Letter = Int where 0 <= it < 5
type Sign = no_sign | joined | apart | small_x | capital_x
data Keystroke { letter: Letter, is_capital: Bool, has_sign_after: Bool }
type Keystrokes = List<Keystroke> where 1 <= it.size <= 4
data Word { sign: Sign, keystrokes: Keystrokes }

// Each letter in lower case, as a capital, and as its place in the order. An accent has a place of
// its own, after the Latin letters and before the Greek. With so few letters, names often tie.
const alphabet: List<(Text, Text, Text)> = [
  ("-", "-", "1"),
  ("e", "E", "2"),
  ("ë", "Ë", "24"),
  ("x", "X", "3"),
  ("ω", "Ω", "5"),
]

// Every word begins with an x, which mustn't be taken for a hybrid sign.
fn Word.typed(self) -> Text {
  var text: Text = match @sign {
    :no_sign => "x"
    :joined => "×x"
    :apart => "× X"
    :small_x => "x X"
    :capital_x => "X x"
  }

  for keystroke in @keystrokes {
    (small, capital, _) = alphabet[keystroke.letter]
    text.add(if keystroke.is_capital { capital } else { small })
    if keystroke.has_sign_after { text.add("×") }
  }

  text
}

fn key_of(words: [Word]) -> Key { key(words.map(word => word.typed()).join(" ")) }

fn Word.plain(self) -> Text { "x" + @keystrokes.map(it => alphabet[it.letter].0).join("") }

fn places_of(words: [Word]) -> List<Text> {
  words.map(word => word.keystrokes.map(it => alphabet[it.letter].2).join(""))
}

test "two names compare as their letters do, whatever their case and hybrid signs" (
  first: [Word; 3],
  others: [Word; 3],
) {
  // The second name shares some of its words, so that the genus and the epithet get to decide.
  for shared in 0..3 {
    second = first[..shared] + others[shared..]
    expect (key_of(first) == key_of(second)) == (places_of(first) == places_of(second))
    expect (key_of(first) < key_of(second)) == (places_of(first) < places_of(second))
  }
}

test "a name has the same key with no capitals or hybrid signs" (words: [Word; 3]) {
  expect key_of(words) == key(words.map(word => word.plain()).join(" "))
}

test "every letter in Unicode is the same in either case, composed or not, but for the dotless i" {
  ranges = unicode.category_ranges("LC") else panic("that's the category of letters with a case")
  var exceptions = List<Text>()
  for range in ranges.chunks(2) {
    for code in range[0]..=range[1] {
      letter = Char.of(u32(code)) else panic("a letter is a character")
      word = "a{letter}"
      for variant in [unicode.upper(word), unicode.lower(word), unicode.nfd(word)] {
        if key("A b {variant}") != key("A b {word}") { exceptions.push("{word} {variant}") }
      }
    }
  }

  // Its capital is I, which is also the capital of i.
  expect exceptions == ["aı AI"]
}
