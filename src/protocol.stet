// Parses a line into a request. README.md lists the commands.
import ./access { Role }
import ./folders { FolderId, Outcome, Status }
import ./names { Family, Genus, Key, Name }
import ./refusal { Refusal }

pub type Request =
  | edit_herbarium(Edit)
  | query(Query)
  | next(timeout: Duration)
  | report(id: FolderId, outcome: Outcome)

pub type Edit =
  | add(id: FolderId, label: Name)
  | remove(FolderId)
  | repair(FolderId)
  | name(Name)
  | synonym(name: Name, target: Name)
  | accept(Key)
  | set_disputed(subject: Subject, is_disputed: Bool)
  | move(genus: Genus, family: Family)
  | unmove(Genus)

// What a dispute is about.
pub type Subject = name(Key) | genus(Genus)

pub type Query =
  | chain(Key)
  | genus(Genus)
  | folder(FolderId)
  | list(status: Status, after: Text)
  | counts

// Returns the role and the token in a connection's first line. The token may have spaces in it.
pub fn parse_sign_in(line: [u8]) -> (Role, Text) {
  text = line.trim().utf8() else fail Refusal.denied
  [role, _, ..] = text.words().list() else fail Refusal.denied
  (Role.from_name(role.lower_ascii()) else fail Refusal.denied, text[role.size..].trim())
}

pub fn parse(line: [u8]) -> Request {
  text = line.utf8() else fail Refusal.bad
  words = text.words().list()
  command = words.first() else fail Refusal.unknown
  arguments = words[1..]
  match command.upper_ascii() {
    "ADD" => {
      id = arguments.first() else fail Refusal.bad
      :edit_herbarium(:add(parse_id(id), parse_unmixed_name(arguments[1..])))
    }
    "REMOVE" => :edit_herbarium(:remove(parse_only_id(arguments)))
    "REPAIRED" => :edit_herbarium(:repair(parse_only_id(arguments)))
    "NAME" => :edit_herbarium(:name(parse_unmixed_name(arguments)))
    "SYNONYM" => {
      at = arguments.find("=") else fail Refusal.bad
      target = parse_unmixed_name(arguments[at + 1..])
      :edit_herbarium(:synonym(parse_name(arguments[..at]), target))
    }
    "ACCEPT" => :edit_herbarium(:accept(parse_name(arguments).key))
    "DISPUTE" => :edit_herbarium(:set_disputed(parse_subject(arguments), true))
    "SETTLE" => :edit_herbarium(:set_disputed(parse_subject(arguments), false))
    "MOVE" => :edit_herbarium(parse_move(arguments))
    "UNMOVE" => :edit_herbarium(:unmove(parse_genus(arguments)))
    "CHAIN" => :query(:chain(parse_name(arguments).key))
    "GENUS" => :query(:genus(parse_genus(arguments)))
    "FOLDER" => :query(:folder(parse_only_id(arguments)))
    "LIST" => match arguments {
      [status] => :query(:list(parse_status(status), ""))
      [status, after] => :query(:list(parse_status(status), parse_id(after)))
      else => fail Refusal.bad
    }
    "COUNT" => if arguments.is_empty() { :query(:counts) } else { fail Refusal.bad }
    "NEXT" => :next(parse_timeout(arguments))
    "IMAGED" => :report(parse_only_id(arguments), :imaged)
    "DAMAGED" => :report(parse_only_id(arguments), :damaged)
    else => fail Refusal.unknown
  }
}

fn parse_move(words: [Str]) -> Edit {
  at = words.find("=") else fail Refusal.bad
  genus = parse_genus(words[..at])
  family = names.parse_family(words[at + 1..]) else fail Refusal.bad

  // A family with no letter could be the "-" that stands for no move.
  if not names.has_letter(family.spelling) { fail Refusal.bad }

  // The moved names will begin with these two words. `genus` won't do for the second, since it has
  // lost its case, and that can change a letter's script.
  genus_as_typed = words[at - 1]
  if names.is_mixed("{family.spelling} {genus_as_typed}") { fail Refusal.bad }
  :move(genus, family)
}

fn parse_timeout(words: [Str]) -> Duration {
  match words {
    [] => forever
    [seconds] => Duration.from_seconds(seconds.parse_digits(10) else fail Refusal.bad)
    else => fail Refusal.bad
  }
}

fn parse_status(word: Str) -> Status { Status.from_name(word.lower_ascii()) else fail Refusal.bad }

fn parse_id(word: Str) -> FolderId { FolderId.of(word) else fail Refusal.bad }

fn parse_only_id(words: [Str]) -> FolderId {
  [word] = words else fail Refusal.bad
  parse_id(word)
}

fn parse_name(words: [Str]) -> Name { names.parse(words) else fail Refusal.bad }

// For a name that folders would go under. A mixed one is read anywhere else, so that a curator can
// put right one that's saved.
fn parse_unmixed_name(words: [Str]) -> Name {
  name = parse_name(words)
  if names.is_mixed(name.spelling) { fail Refusal.bad }
  name
}

fn parse_genus(words: [Str]) -> Genus { names.parse_genus(words) else fail Refusal.bad }

fn parse_subject(words: [Str]) -> Subject {
  if names.parse_genus(words) is some(genus) { :genus(genus) } else { :name(parse_name(words).key) }
}
