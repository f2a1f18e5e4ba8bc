// What curators have recorded about a whole genus. It isn't copied to the genus's names, so it
// covers those that are recorded later, and stays apart from what each name has of its own.
part of taxonomy

pub data GenusEntry { moved_to: Family? = none, is_disputed: Bool = false }

data GenusIndexes { moved_to: store.Index<Genus> }

GenusIndexes is store.Indexes<Genus, GenusEntry> {
  fn add_keys(edit self, genus: Genus, entry: GenusEntry) {
    if entry.moved_to is some(family) { @moved_to.add(Genus { ..genus, family: family.key }) }
  }
}

// A genus has no row until it's first edited.
pub fn Taxonomy.genus_entry(self, genus: Genus) -> GenusEntry {
  @genera.get(genus) else GenusEntry {}
}

pub fn Taxonomy.has_genus(self, genus: Genus) -> Bool {
  claim result == @knows_genus(genus)

  not @entries.all_with_key(it => it.genus, genus).limit(1).keys().is_empty()
}

pub fn Taxonomy.names_in(self, genus: Genus) -> List<Key> {
  claim every key: Key { result.has(key) == (@knows(key) and genus_of(key) == genus) }

  @entries.all_with_key(it => it.genus, genus).keys()
}

// Opens or closes a genus's dispute. Returns the names whose filing may have changed.
pub fn Taxonomy.set_genus_disputed(edit self, genus: Genus, is_disputed: Bool) -> List<Key> {
  claim @sets_genus_dispute(old self, genus, is_disputed)
  claim @has_same_names(old self) and @has_same_links_and_moves(old self)
  claim if old @is_valid() { @is_valid() }
  claim @lists_changes(old self, result)

  @genera.put(genus, GenusEntry { ..@genus_entry(genus), is_disputed })
  @refresh_from(@deepest_first(genus))
}

// The names in a genus, in the order that suits `refresh_from` if no chain has gained a step.
fn Taxonomy.deepest_first(self, genus: Genus) -> List<Key> {
  @names_in(genus).sorted_by(key => -@entry(key).depth)
}

// ## Moves

// Returns what a name is in the family that its genus is moved to, or none if it isn't moved.
fn Taxonomy.moved_key(self, key: Key) -> Key? {
  family = try @genus_entry(genus_of(key)).moved_to
  Key { ..key, family: family.key }
}

spec fn Taxonomy.moves_name(self, name: Name, moved: Name) -> Bool {
  @move_of(genus_of(name.key)) is some(family)
    and moved.key == Key { ..name.key, family: family.key }
    and moved.spelling.bytes == names.with_first_word(name.spelling, family.spelling)
}

fn Taxonomy.moved_name(self, name: Name) -> Name? {
  claim if result is some(moved) { @moves_name(name, moved) }

  in_family(name, try @genus_entry(genus_of(name.key)).moved_to)
}

// The known names that a move makes synonyms of this one.
fn Taxonomy.moved_synonyms_of(self, key: Key) -> List<Key> {
  claim every other: Key {
    if @knows(other) and @link_of(other) is none and @target_of(other) == key { result.has(other) }
  }

  moved_here = @genera.all_with_key(it => it.moved_to, genus_of(key)).keys()
  candidates = moved_here.map(genus => Key { ..key, family: genus.family })
  candidates.filter(other => @entries.get(other) is some(entry) and entry.synonym_of is none)
}

// Returns a genus, the one that it's moved to, and so on up to one that isn't moved.
fn Taxonomy.route(self, genus: Genus) -> List<Genus> {
  claim @is_route_of(genus, result)

  var route: List<Genus> = [genus], last = copy genus
  while @genus_entry(last).moved_to is some(family) {
    invariant route.size > 0
      and route[0] == genus
      and route[route.size - 1] == last
      and last.name == genus.name

    last.family = family.key
    route.push(last)
  }

  route
}

// Moves a genus, in place of any move that it had. Returns the names whose filing may have changed.
pub fn Taxonomy.move_genus(edit self, genus: Genus, family: Family) -> List<Key> {
  claim if (old self).leads_back(genus, family) {
    fails :cycle
  } else {
    @sets_move(old self, genus, family)
      and @adds_names(old self, [])
      and (succeeds or (fails :cycle and @has_loop()))
  }

  claim @has_same_disputes(old self)
  claim if succeeds and old @is_valid() { @is_valid() }
  claim if succeeds { @lists_changes(old self, result) }

  start = Genus { ..genus, family: family.key }
  route = @route(start)
  prove every other: List<Genus> {
    if @is_route_of(start, other) { other == route }
  } by {
    one_route(self, start, other, route)
  }

  if route.has(genus) { fail Refusal.cycle }
  @genera.put(genus, GenusEntry { ..@genus_entry(genus), moved_to: family })
  @record_moved_names(genus)
  @refresh_from(@chains_from(@names_in(genus)))
}

// Records each name that the chains from a moved genus need.
fn Taxonomy.record_moved_names(edit self, genus: Genus) {
  claim @adds_names(old self, [])
    and @has_same_links_and_moves(old self)
    and @has_same_disputes(old self)
  claim @lists_changes(old self, [])
  claim every key: Key {
    if (old self).is_current(key) { @is_current(key) }
  }

  for key in @names_in(genus) {
    invariant @adds_names(old self, [])
    invariant every other: Key {
      if (old self).is_current(other) { @is_current(other) }
    }

    entry = @entry(key)
    if entry.synonym_of is none
        and @moved_name(Name { key, spelling: entry.spelling }) is some(moved) {
      spec earlier = self
      @record(moved)
      prove earlier.knows(moved.key) or @is_moved_from(moved.key, key)
      prove every other: Key {
        every source: Key {
          if earlier.is_moved_from(other, source) { @is_moved_from(other, source) }
        }
      }
    }
  }
}

// Ends a genus's move, if it has one. Returns the names whose filing may have changed.
pub fn Taxonomy.unmove(edit self, genus: Genus) -> List<Key> {
  claim @sets_move(old self, genus, none)
  claim @has_same_names(old self) and @has_same_disputes(old self)
  claim if old @is_valid() { @is_valid() }
  claim @lists_changes(old self, result)

  @genera.put(genus, GenusEntry { ..@genus_entry(genus), moved_to: none })
  @refresh_from(@deepest_first(genus))
}

// Returns the names in the chains of `starts`, each before its target, and fails if a chain loops.
// It follows each link or move once, however many of the chains share it.
fn Taxonomy.chains_from(self, starts: [Key]) -> List<Key> {
  claim if succeeds {
    every start in starts { result.has(start) }
  } else {
    fails :cycle and @has_loop()
  }

  var targets_first = List<Key>(), seen = Set<Key>()
  for done, start in starts {
    invariant every key: Key {
      if seen.has(key) { targets_first.has(key) }
    }

    invariant every i in 0..done { seen.has(starts[i]) }

    var path = List<Key>(), next: Key? = start
    while next is some(key) and seen.add(key) {
      invariant every other: Key {
        if seen.has(other) { targets_first.has(other) or path.has(other) }
      }

      invariant every i in 0..done { seen.has(starts[i]) }
      invariant seen.has(start) or next == start
      invariant every other in path {
        @knows(other)
          and (@target_of(other) == next
            or (@target_of(other) is some(target) and path.has(target)))
      }

      path.push(key)
      next = @target(key)
    }

    if next is some(key) and path.has(key) {
      prove @is_loop(path)
      fail Refusal.cycle
    }

    targets_first.append(path.reversed())
  }

  targets_first.reversed()
}
