// Plant names, and how they're compared.
import unicode

const hybrid_sign = "×"
const max_word_size = 64

// What's left of a name once its case and hybrid signs are ignored. Two names are the same if their
// keys are, and keys compare in taxonomic order.
pub data Key { family: Text, genus: Text, epithet: Text }
pub Key is Ordered

pub data Name { key: Key, spelling: Text }

// The first two words of a key.
pub data Genus { family: Text, name: Text }
pub Genus is Ordered

pub fn genus_of(key: Key) -> Genus { Genus { family: key.family, name: key.genus } }

// The first word of a name.
pub data Family { key: Text, spelling: Text }

pub spec fn with_first_word(spelling: Text, word: Text) -> [u8] {
  word.bytes + spelling.bytes[spelling.bytes.find_or_end(' ')..]
}

// Returns the same genus and epithet, spelled as they are here, in another family.
pub fn in_family(name: Name, family: Family) -> Name {
  claim result.key == Key { family: family.key, genus: name.key.genus, epithet: name.key.epithet }
  claim result.spelling.bytes == with_first_word(name.spelling, family.spelling)

  other_words = name.spelling[name.spelling.find_or_end(' ')..]
  Name { key: Key { ..name.key, family: family.key }, spelling: family.spelling + other_words }
}

// Whether a spelling has both a Latin letter and a Greek or Cyrillic one. Many of those look alike,
// so it may pass for another name. Don't ask this of a key, since dropping case can change a
// script.
pub fn is_mixed(spelling: Str) -> Bool {
  scripts = spelling.char_list().filter(unicode.is_letter).map(unicode.script)
  scripts.has(:latin) and (scripts.has(:greek) or scripts.has(:cyrillic))
}

pub fn has_letter(spelling: Str) -> Bool { spelling.char_list().any(unicode.is_letter) }

// Reads a family, a genus and an epithet.
pub fn parse(words: [Str]) -> Name? {
  parts = try join_signs(words)
  [family, genus, epithet] = parts else return none
  key = Key {
    family: try word_key(family),
    genus: try word_key(genus),
    epithet: try word_key(epithet),
  }

  Name { key, spelling: parts.join(" ") }
}

pub fn parse_genus(words: [Str]) -> Genus? {
  parts = try join_signs(words)
  [family, name] = parts else return none
  Genus { family: try word_key(family), name: try word_key(name) }
}

pub fn parse_family(words: [Str]) -> Family? {
  parts = try join_signs(words)
  [spelling] = parts else return none
  Family { key: try word_key(spelling), spelling }
}

// A hybrid sign may be joined to its word or stand before it, and one that stands alone may be
// typed as the letter x. Returns none if the last sign has no word.
fn join_signs(words: [Str]) -> List<Text>? {
  var parts = List<Text>(), sign = ""
  for word in words {
    if word == hybrid_sign or word is "x" | "X" {
      sign = hybrid_sign
    } else {
      parts.push("{sign}{word}")
      sign = ""
    }
  }

  if sign.is_empty() { parts } else { none }
}

fn word_key(word: Str) -> Text? {
  bare = word.replace(hybrid_sign, "")
  if word.size > max_word_size or bare.is_empty() { return none }
  if not bare.char_list().all(is_allowed) { return none }

  // With its accents split off, the ë of Isoëtes sorts between e and f, and not after z.
  unicode.nfd(unicode.name_key(bare))
}

// A character that can't be seen would make a second name that looks just like the first, and a
// dispute about one would miss the folders of the other.
fn is_allowed(c: Char) -> Bool {
  if unicode.is_default_ignorable(c) { return false }
  unicode.is_letter(c)
    or unicode.category(c) is :nonspacing_mark
    or c is '0'..='9' | '-' | '.' | '\''
}
