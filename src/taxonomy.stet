// The synonym table. A name's chain is the name itself, what it's a synonym of, and so on up to an
// accepted name. Each name records what its chain comes to, so that sorting never has to follow
// one.
part chains, genera

import server/store
import ./names { genus_of, in_family, Family, Genus, Key, Name }
import ./refusal { Refusal }

// What a name's chain means for the folders that carry that name.
pub data Filing {
  accepted: Key,
  is_held: Bool,  // Whether a name in the chain, even the first or last, or its genus is disputed.
}

pub data Entry {
  spelling: Text,
  synonym_of: Key? = none,  // Its own link.
  is_disputed: Bool = false,
  filing: Filing,
  depth: Size = 0,  // How many links and moves it is from its accepted name.
}

fn new_entry(name: Name) -> Entry {
  Entry { spelling: name.spelling, filing: Filing { accepted: name.key, is_held: false } }
}

data EntryIndexes {
  synonym_of: store.Index<Key>,
  accepted: store.Index<Key>,
  genus: store.Index<Genus>,
}

EntryIndexes is store.Indexes<Key, Entry> {
  fn add_keys(edit self, key: Key, entry: Entry) {
    if entry.synonym_of is some(target) { @synonym_of.add(target) }
    @accepted.add(entry.filing.accepted)
    @genus.add(genus_of(key))
  }
}

pub type Taxonomy {
  entries: store.Table<Key, Entry, store.InMemory, EntryIndexes> = store.Table(),
  genera: store.Table<Genus, GenusEntry, store.InMemory, GenusIndexes> = store.Table(),
}

pub Taxonomy is store.Tables

pub fn Taxonomy.new() -> Taxonomy { Taxonomy {} }

pub fn Taxonomy.has(self, key: Key) -> Bool { @entries.has(key) }

pub fn Taxonomy.entry(self, key: Key) -> Entry {
  @entries.get(key) else panic("a name is recorded before it's used, and is never removed")
}

// The names that are filed under an accepted name, which include that one.
pub spec fn Taxonomy.names_under(self, accepted: Key) -> SpecMap<Key, Entry> {
  @entries.rows_with(it => it.accepted, accepted)
}

pub fn Taxonomy.count_under(self, accepted: Key) -> Int {
  claim result == min(@names_under(accepted).size(), 1 << 50)
  claim every key: Key {
    @names_under(accepted).has(key) == (@filing_of(key)?.accepted == accepted)
  }

  @entries.count_by(it => it.accepted, accepted)
}

// Returns the next name in a known name's chain, or none if it's accepted.
fn Taxonomy.target(self, key: Key) -> Key? { @entry_target(key, @entry(key)) }

// The same for an entry that needn't be in the table yet. Its own link wins over its genus's move.
fn Taxonomy.entry_target(self, key: Key, entry: Entry) -> Key? {
  entry.synonym_of else @moved_key(key)
}

// The known names whose target is this one.
fn Taxonomy.synonyms_of(self, key: Key) -> List<Key> {
  claim every other: Key {
    if @knows(other) and @target_of(other) == key { result.has(other) }
  }

  @entries.all_with_key(it => it.synonym_of, key).keys() + @moved_synonyms_of(key)
}

pub fn Taxonomy.chain(self, key: Key) -> List<Key> {
  claim @is_chain_of(key, result)
  claim if @is_valid() { result == @chain_of(key) }

  var chain: List<Key> = [key], last = copy key
  while @target(last) is some(target) {
    invariant chain.size > 0 and chain[0] == key and chain[chain.size - 1] == last
    invariant if @is_valid() { chain[..chain.size - 1] + @chain_of(last) == @chain_of(key) }

    chain.push(target)
    last = target
  }

  chain
}

// Records a name that's new, and the rest of its chain if its genus is moved. A name that's already
// known keeps its spelling.
pub fn Taxonomy.record(edit self, name: Name) {
  claim @knows(name.key) and @has_same_links_and_moves(old self) and @has_same_disputes(old self)
  claim @adds_names(old self, [name])
  claim if (old self).knows(name.key) { @has_same_names(old self) }
  claim every key: Key {
    if (old self).knows(key) { @filing_of(key) == (old self).filing_of(key) }
  }

  claim every key: Key {
    if (old self).is_current(key) { @is_current(key) }
  }

  claim every chain: List<Key> {
    if @is_chain_of(name.key, chain) {
      every key: Key {
        if @knows(key) and not (old self).knows(key) { chain.has(key) }
      }
    }
  }

  // A name's filing follows from its target's, so the end of the chain goes in first.
  unknown = @unknown_chain(name)
  for at, found in reverse unknown {
    invariant @has_same_links_and_moves(old self) and @has_same_disputes(old self)
    invariant every i in at..unknown.size { @spelling_of(unknown[i].key) == unknown[i].spelling }
    invariant every key: Key {
      if (old self).knows(key) {
        @entries.row(key) == (old self).entries.row(key)
      } else if @knows(key) {
        any i in at..unknown.size { unknown[i].key == key }
      }
    }

    invariant every key: Key {
      if (old self).is_current(key) { @is_current(key) }
    }

    @entries.insert(found.key, @refreshed_entry(found.key, new_entry(found)))
  }

  prove every i in 1..unknown.size { @is_moved_from(unknown[i].key, unknown[i - 1].key) }
  prove every chain: List<Key> {
    if @is_chain_of(name.key, chain) {
      every i in 0..unknown.size { i < chain.size and chain[i] == unknown[i].key }
    }
  }
}

// Returns the names in a chain up to the first that's known, as they should be spelled.
fn Taxonomy.unknown_chain(self, name: Name) -> List<Name> {
  claim if @knows(name.key) { result.size == 0 } else { result.size > 0 and result[0] == name }
  claim every found in result { not @knows(found.key) }
  claim every i in 1..result.size { @moves_name(result[i - 1], result[i]) }

  var unknown = List<Name>(), next: Name? = name
  while next is some(found) and not @has(found.key) {
    invariant if unknown.size == 0 {
      next == name
    } else {
      unknown[0] == name
        and (next is none or next is some(last) and @moves_name(unknown[unknown.size - 1], last))
    }

    invariant every earlier in unknown { not @knows(earlier.key) }
    invariant every i in 1..unknown.size { @moves_name(unknown[i - 1], unknown[i]) }

    unknown.push(found)
    next = @moved_name(found)
  }

  unknown
}

// Records a name if it's new, and shows it from now on as it's spelled here. Links and folders
// refer to a name by its key, so none of them has to change.
pub fn Taxonomy.spell(edit self, name: Name) {
  claim @sets_spelling(old self, name)
  claim @has_same_links_and_moves(old self) and @has_same_disputes(old self)
  claim if old @is_valid() { @is_valid() }

  @record(name)
  @entries.put(name.key, Entry { ..@entry(name.key), spelling: name.spelling })
}

// Makes a name a synonym of a known one. Returns the names whose filing may have changed.
pub fn Taxonomy.link(edit self, name: Name, target: Key) -> List<Key> {
  // **Loops.** A link is refused exactly when it would make one.
  claim fails == (old self).leads_to(target, name.key)

  claim if succeeds { @sets_link(old self, name.key, target) } else { fails :cycle }
  claim if succeeds {
    every key: Key {
      @spelling_of(key)
        == ((old self).spelling_of(key)
          else if key == name.key { some(name.spelling) } else { none })
    }
  }

  claim @has_same_disputes(old self)
  claim if old @is_valid() { @is_valid() }
  claim if succeeds { @lists_changes(old self, result) }

  chain = @chain(target)
  prove every other: List<Key> {
    if @is_chain_of(target, other) { other == chain }
  } by {
    one_chain(self, target, other, chain)
  }

  if chain.has(name.key) { fail Refusal.cycle }

  // A new name doesn't go through `record`, since its chain won't follow its genus's move.
  entry = @entries.get(name.key) else new_entry(name)
  @entries.put(name.key, Entry { ..entry, synonym_of: target })
  @refresh_from([name.key])
}

// Makes a name accepted. Returns the names whose filing may have changed.
pub fn Taxonomy.accept(edit self, key: Key) -> List<Key> {
  claim if (old self).move_of(genus_of(key)) is none { succeeds } else { fails :moved }
  claim if succeeds {
    @sets_link(old self, key, none) and @lists_changes(old self, result)
  }

  claim @has_same_names(old self) and @has_same_disputes(old self)
  claim if old @is_valid() { @is_valid() }

  if @moved_key(key) is not none { fail Refusal.moved }
  @entries.put(key, Entry { ..@entry(key), synonym_of: none })
  @refresh_from([key])
}

// Opens or closes a name's dispute. Returns the names whose filing may have changed.
pub fn Taxonomy.set_name_disputed(edit self, key: Key, is_disputed: Bool) -> List<Key> {
  claim @sets_dispute(old self, key, is_disputed)
  claim @has_same_names(old self) and @has_same_links_and_moves(old self)
  claim if old @is_valid() { @is_valid() }
  claim @lists_changes(old self, result)

  @entries.put(key, Entry { ..@entry(key), is_disputed })
  @refresh_from([key])
}

// Works out the filings of `starts` again, and of every name whose chain passes through one of
// them. Returns the names that changed. If each start comes before those that its chain passes
// through, no name changes twice.
fn Taxonomy.refresh_from(edit self, starts: [Key]) -> List<Key> {
  claim @has_same_names(old self)
    and @has_same_links_and_moves(old self)
    and @has_same_disputes(old self)
  claim if every key: Key { starts.has(key) or (old self).is_current(key) } { @is_valid() }
  claim @lists_changes(old self, result)

  var stale = copy starts, refreshed = List<Key>()
  while stale.pop() is some(key) {
    invariant if every other: Key { starts.has(other) or (old self).is_current(other) } {
      every other: Key { @is_current(other) or stale.has(other) }
    }

    invariant @has_same_names(old self)
      and @has_same_links_and_moves(old self)
      and @has_same_disputes(old self)

    was = @entry(key)
    now = @refreshed_entry(key, was)
    if now == was { continue }
    @entries.put(key, now)
    stale.append(@synonyms_of(key))
    refreshed.push(key)
  }

  refreshed
}

fn Taxonomy.refreshed_entry(self, key: Key, entry: Entry) -> Entry {
  is_disputed = entry.is_disputed or @genus_entry(genus_of(key)).is_disputed
  target = @entry_target(key, entry)
    else return Entry { ..entry, filing: Filing { accepted: key, is_held: is_disputed }, depth: 0 }

  next = @entry(target)
  filing = Filing { ..next.filing, is_held: is_disputed or next.filing.is_held }
  Entry { ..entry, filing, depth: next.depth + 1 }
}
