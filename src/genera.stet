// What curators have recorded about a whole genus. It isn't copied to the genus's names, so it
// covers those that are recorded later, and stays apart from what each name has of its own.
part of taxonomy

pub data GenusEntry { moved_to: Family? = none, is_disputed: Bool = false }

data GenusIndexes { moved_to: store.Index<Genus> }

GenusIndexes is store.Indexes<Genus, GenusEntry> {
  fn add_keys(edit self, genus: Genus, entry: GenusEntry) {
    if entry.moved_to is some(family) { @moved_to.add(Genus { ..genus, family: family.key }) }
  }
}

// A genus has no row until it's first edited.
pub fn Taxonomy.genus_entry(self, genus: Genus) -> GenusEntry {
  @genera.get(genus) else GenusEntry {}
}

pub fn Taxonomy.has_genus(self, genus: Genus) -> Bool {
  claim result == @knows_genus(genus)

  not @entries.all_with_key(it => it.genus, genus).limit(1).keys().is_empty()
}

pub fn Taxonomy.names_in(self, genus: Genus) -> List<Key> {
  claim every key: Key { result.has(key) == (@knows(key) and genus_of(key) == genus) }

  @entries.all_with_key(it => it.genus, genus).keys()
}

// Opens or closes a genus's dispute. Returns the names whose filing may have changed.
pub fn Taxonomy.set_genus_disputed(edit self, genus: Genus, is_disputed: Bool) -> List<Key> {
  claim @sets_genus_dispute(old self, genus, is_disputed)
  claim @has_same_names(old self) and @has_same_links(old self)
  claim if old @is_valid() { @is_valid() }
  claim @lists_changes(old self, result)

  @genera.put(genus, GenusEntry { ..@genus_entry(genus), is_disputed })
  @refresh_from(@deepest_first(genus))
}

// The names in a genus, in the order that suits `refresh_from` if no chain has gained a link.
fn Taxonomy.deepest_first(self, genus: Genus) -> List<Key> {
  @names_in(genus).sorted_by(key => -@entry(key).depth)
}

// ## Moves

// Returns what a name is in the family that its genus is moved to, or none if it isn't moved.
fn Taxonomy.moved_key(self, key: Key) -> Key? {
  family = try @genus_entry(genus_of(key)).moved_to
  Key { ..key, family: family.key }
}

fn Taxonomy.moved_name(self, name: Name) -> Name? {
  in_family(name, try @genus_entry(genus_of(name.key)).moved_to)
}

// The known names that a move makes synonyms of this one.
fn Taxonomy.moved_synonyms_of(self, key: Key) -> List<Key> {
  moved_here = @genera.all_with_key(it => it.moved_to, genus_of(key)).keys()
  moved_here
    .map(genus => Key { ..key, family: genus.family })
    .filter(other => @entries.get(other) is some(entry) and entry.synonym_of is none)
}

// Returns a genus, the one that it's moved to, and so on up to one that isn't moved.
fn Taxonomy.route(self, genus: Genus) -> List<Genus> {
  var route: List<Genus> = [genus], last = copy genus
  while @genus_entry(last).moved_to is some(family) {
    last.family = family.key
    route.push(last)
  }

  route
}

// Moves a genus, in place of any move that it had. Returns the names whose filing may have changed.
pub fn Taxonomy.move_genus(edit self, genus: Genus, family: Family) -> List<Key> {
  claim if succeeds { @sets_move(old self, genus, family) } else { fails :cycle }
  claim @has_same_disputes(old self)
  claim if succeeds and old @is_valid() { @is_valid() }
  claim if succeeds { @lists_changes(old self, result) }

  if @route(Genus { ..genus, family: family.key }).has(genus) { fail Refusal.cycle }
  for key in @names_in(genus) {
    entry = @entry(key)
    if entry.synonym_of is none {
      @record(in_family(Name { key, spelling: entry.spelling }, family))
    }
  }

  @genera.put(genus, GenusEntry { ..@genus_entry(genus), moved_to: family })
  @refresh_from(@chains_from(@names_in(genus)))
}

// Ends a genus's move, if it has one. Returns the names whose filing may have changed.
pub fn Taxonomy.unmove(edit self, genus: Genus) -> List<Key> {
  claim @sets_move(old self, genus, none)
  claim @has_same_names(old self) and @has_same_disputes(old self)
  claim if old @is_valid() { @is_valid() }
  claim @lists_changes(old self, result)

  @genera.put(genus, GenusEntry { ..@genus_entry(genus), moved_to: none })
  @refresh_from(@deepest_first(genus))
}

// Returns the names in the chains of `starts`, each before its target, and fails if a chain loops.
// It follows each link once, however many of the chains share it.
fn Taxonomy.chains_from(self, starts: [Key]) -> List<Key> {
  var targets_first = List<Key>(), seen = Set<Key>()
  for start in starts {
    var path = List<Key>(), next: Key? = start
    while next is some(key) and seen.add(key) {
      path.push(key)
      next = @target(key)
    }

    if next is some(key) and path.has(key) { fail Refusal.cycle }
    targets_first.append(path.reversed())
  }

  targets_first.reversed()
}
