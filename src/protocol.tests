const vocabulary: List<Text> = [
  "ADD", "REMOVE", "SYNONYM", "ACCEPT", "DISPUTE", "SETTLE", "CHAIN", "FOLDER", "LIST", "COUNT",
  "NEXT", "IMAGED", "DAMAGED", "NAME", "=", "x", "×", "Rosa", "held", "0", "99999999999999999999",
  "MOVE", "UNMOVE", "GENUS", "REPAIRED",
]

test "any line is parsed or refused" (command: u8, words: [u8], tail: [u8]) {
  line = ([command] + words).map(word => vocabulary[word % vocabulary.size]).join(" ")
  _ = parse(concat([line, tail])) catch reason { expect reason is :unknown | :bad }
}

expect parse("NEXT 9223372036854775807") is :next(_)
expect parse("NEXT 9223372036854775808") fails :bad
expect parse("") fails :unknown
