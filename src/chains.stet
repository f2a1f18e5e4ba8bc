// What the spec says about chains, and the proof that each name's recorded filing agrees with it.
part of taxonomy

// ## The spec's terms
// These read only what curators have recorded, which is the names, links, moves and disputes.

pub spec fn Taxonomy.knows(self, key: Key) -> Bool { @entries.row(key) is not none }

pub spec fn Taxonomy.knows_genus(self, genus: Genus) -> Bool {
  any key: Key { @knows(key) and genus_of(key) == genus }
}

pub spec fn Taxonomy.spelling_of(self, key: Key) -> Text? { @entries.row(key)?.spelling }

pub spec fn Taxonomy.link_of(self, key: Key) -> Key? { @entries.row(key)?.synonym_of }

pub spec fn Taxonomy.move_of(self, genus: Genus) -> Family? { @genera.row(genus)?.moved_to }

// What a name is a synonym of, whether or not it's known yet. Its own link wins over a move.
pub spec fn Taxonomy.target_of(self, key: Key) -> Key? {
  if @link_of(key) is some(target) { return target }
  family = @move_of(genus_of(key)) else return none
  Key { family: family.key, genus: key.genus, epithet: key.epithet }
}

pub spec fn Taxonomy.is_disputed(self, key: Key) -> Bool { @entries.row(key)?.is_disputed == true }

pub spec fn Taxonomy.is_genus_disputed(self, genus: Genus) -> Bool {
  @genera.row(genus)?.is_disputed == true
}

// Whether `chain` starts at `key`, follows each link or move, and ends at an accepted name.
pub spec fn Taxonomy.is_chain_of(self, key: Key, chain: [Key]) -> Bool {
  chain.size > 0
    and chain[0] == key
    and (every i in 1..chain.size { @target_of(chain[i - 1]) == chain[i] })
    and @target_of(chain[chain.size - 1]) is none
}

// Whether the chain of `start`, which needn't be known yet, passes through `key`.
pub spec fn Taxonomy.leads_to(self, start: Key, key: Key) -> Bool {
  any chain: List<Key> { @is_chain_of(start, chain) and chain.has(key) }
}

// Whether each of these names is a synonym of another of them, so that their chains never end.
spec fn Taxonomy.is_loop(self, keys: [Key]) -> Bool {
  keys.size > 0 and every key in keys {
    @knows(key) and @target_of(key) is some(target) and keys.has(target)
  }
}

pub spec fn Taxonomy.has_loop(self) -> Bool {
  any keys: List<Key> { @is_loop(keys) }
}

// Whether `route` starts at `genus`, follows each move, and ends at a genus that isn't moved.
spec fn Taxonomy.is_route_of(self, genus: Genus, route: [Genus]) -> Bool {
  route.size > 0
    and route[0] == genus
    and (every i in 1..route.size {
      @move_of(route[i - 1])?.key == route[i].family and route[i].name == genus.name
    })
    and @move_of(route[route.size - 1]) is none
}

// Whether moving a genus to `family` would lead back to its own, directly or through other moves.
pub spec fn Taxonomy.leads_back(self, genus: Genus, family: Family) -> Bool {
  any route: List<Genus> {
    @is_route_of(Genus { family: family.key, name: genus.name }, route) and route.has(genus)
  }
}

pub spec fn Taxonomy.has_dispute(self, chain: [Key]) -> Bool {
  any key in chain { @is_disputed(key) or @is_genus_disputed(genus_of(key)) }
}

pub spec fn Taxonomy.has_same_names(self, before: Taxonomy) -> Bool {
  every key: Key { @spelling_of(key) == before.spelling_of(key) }
}

pub spec fn Taxonomy.has_same_links_and_moves(self, before: Taxonomy) -> Bool {
  (every key: Key { @link_of(key) == before.link_of(key) })
    and (every genus: Genus { @move_of(genus) == before.move_of(genus) })
}

pub spec fn Taxonomy.has_same_disputes(self, before: Taxonomy) -> Bool {
  (every key: Key { @is_disputed(key) == before.is_disputed(key) })
    and (every genus: Genus { @is_genus_disputed(genus) == before.is_genus_disputed(genus) })
}

// Whether a move leads the chain of `source` to `key`, which has its family as the move spelled it,
// and its other words as `source` does.
spec fn Taxonomy.is_moved_from(self, key: Key, source: Key) -> Bool {
  @link_of(source) is none
    and @target_of(source) == key
    and @move_of(genus_of(source)) is some(family)
    and @spelling_of(source) is some(old_spelling)
    and @spelling_of(key) is some(spelling)
    and spelling.bytes == names.with_first_word(old_spelling, family.spelling)
}

spec fn Taxonomy.is_needed_by_move(self, key: Key) -> Bool {
  any source: Key { @is_moved_from(key, source) }
}

// Whether the names are those from `before`, any of `typed` that are new, as first spelled, and
// otherwise only ones that a move needs.
pub spec fn Taxonomy.adds_names(self, before: Taxonomy, typed: [Name]) -> Bool {
  every key: Key {
    match before.spelling_of(key) else typed.first_where(name => name.key == key)?.spelling {
      some(spelling) => @spelling_of(key) == spelling
      none => not @knows(key) or @is_needed_by_move(key)
    }
  }
}

// Whether `typed` is now known and spelled that way. If it was known `before`, every other name is
// as it was.
pub spec fn Taxonomy.sets_spelling(self, before: Taxonomy, typed: Name) -> Bool {
  if not before.knows(typed.key) { return @adds_names(before, [typed]) }
  every key: Key {
    @spelling_of(key) == if key == typed.key { typed.spelling } else { before.spelling_of(key) }
  }
}

// Whether `key` now links to `target`, and every other link and move is as it was `before`.
pub spec fn Taxonomy.sets_link(self, before: Taxonomy, key: Key, target: Key?) -> Bool {
  (every name: Key {
    @link_of(name) == if name == key { target } else { before.link_of(name) }
  }) and (every genus: Genus { @move_of(genus) == before.move_of(genus) })
}

// The same for a move.
pub spec fn Taxonomy.sets_move(self, before: Taxonomy, genus: Genus, family: Family?) -> Bool {
  (every other: Genus {
    @move_of(other) == if other == genus { family } else { before.move_of(other) }
  }) and (every key: Key { @link_of(key) == before.link_of(key) })
}

// The same for a dispute.
pub spec fn Taxonomy.sets_dispute(self, before: Taxonomy, key: Key, is_open: Bool) -> Bool {
  (every name: Key {
    @is_disputed(name) == if name == key { is_open } else { before.is_disputed(name) }
  }) and (every genus: Genus { @is_genus_disputed(genus) == before.is_genus_disputed(genus) })
}

// The same for a genus's dispute.
pub spec fn Taxonomy.sets_genus_dispute(
  self,
  before: Taxonomy,
  genus: Genus,
  is_open: Bool,
) -> Bool {
  (every other: Genus {
    @is_genus_disputed(other)
      == if other == genus { is_open } else { before.is_genus_disputed(other) }
  }) and (every key: Key { @is_disputed(key) == before.is_disputed(key) })
}

// ## Valid tables

pub spec fn Taxonomy.filing_of(self, key: Key) -> Filing? { @entries.row(key)?.filing }

spec fn Taxonomy.depth_of(self, key: Key) -> Int { @entries.row(key)?.depth else 0 }

// Whether a name's filing and depth follow from those of the next name in its chain.
spec fn Taxonomy.is_current(self, key: Key) -> Bool {
  entry = @entries.row(key) else return true
  is_disputed = entry.is_disputed or @is_genus_disputed(genus_of(key))
  target = @target_of(key)
    else return entry.depth == 0
      and entry.filing.accepted == key
      and entry.filing.is_held == is_disputed

  next = @entries.row(target) else return false
  entry.depth == next.depth + 1
    and entry.filing.accepted == next.filing.accepted
    and entry.filing.is_held == (is_disputed or next.filing.is_held)
}

// Every link or move leads to a smaller depth, so a valid table has no loops.
pub spec fn Taxonomy.is_valid(self) -> Bool {
  every key: Key { @is_current(key) }
}

// Whether `changed` has every name that was known `before`, and now has another filing.
pub spec fn Taxonomy.lists_changes(self, before: Taxonomy, changed: [Key]) -> Bool {
  every key: Key {
    if before.knows(key) { changed.has(key) or @filing_of(key) == before.filing_of(key) }
  }
}

// ## Chains

pub spec fn Taxonomy.chain_of(self, key: Key) -> [Key] {
  decreases @depth_of(key)

  target = @target_of(key) else return [key]
  if @depth_of(target) < @depth_of(key) { [key] + @chain_of(target) } else { [key] }
}

pub spec fn Taxonomy.accepted_name(self, key: Key) -> Key { @chain_of(key).last() else key }

// Following synonyms and moves from any known name ends at an accepted name. The name's filing has
// that one, and is held exactly when the chain passes through a disputed name or genus.
pub proof fn chain_ends_at_filing(taxonomy: Taxonomy, key: Key) {
  require taxonomy.is_valid() and taxonomy.knows(key)
  claim taxonomy.is_chain_of(key, taxonomy.chain_of(key))
  claim taxonomy.filing_of(key)?.accepted == taxonomy.accepted_name(key)
  claim taxonomy.filing_of(key)?.is_held == taxonomy.has_dispute(taxonomy.chain_of(key))
  decreases taxonomy.depth_of(key)

  if taxonomy.target_of(key) is some(target) { chain_ends_at_filing(taxonomy, target) }
}

// A known name's chain depends only on the links and moves.
pub proof fn chain_is_unchanged(first: Taxonomy, second: Taxonomy, key: Key) {
  require first.is_valid() and second.is_valid() and second.has_same_links_and_moves(first)
  require first.knows(key) and second.knows(key)
  claim second.chain_of(key) == first.chain_of(key)
  decreases first.depth_of(key)

  if first.target_of(key) is some(target) { chain_is_unchanged(first, second, target) }
}

// A name has only one chain, and a genus only one route.
proof fn one_chain(taxonomy: Taxonomy, key: Key, first: [Key], second: [Key]) {
  require taxonomy.is_chain_of(key, first) and taxonomy.is_chain_of(key, second)
  claim first == second

  prove every i in 0..min(first.size, second.size) { first[i] == second[i] }
}

proof fn one_route(taxonomy: Taxonomy, genus: Genus, first: [Genus], second: [Genus]) {
  require taxonomy.is_route_of(genus, first) and taxonomy.is_route_of(genus, second)
  claim first == second

  prove every i in 0..min(first.size, second.size) { first[i] == second[i] }
}

// Each link or move leads to a smaller depth, so a chain can't stay among a loop's names.
pub proof fn valid_has_no_loop(taxonomy: Taxonomy) {
  require taxonomy.is_valid()
  claim not taxonomy.has_loop()

  prove every keys: List<Key> {
    if keys.size > 0 { not taxonomy.is_loop(keys) }
  } by {
    leaves_loop(taxonomy, keys, keys[0])
  }
}

proof fn leaves_loop(taxonomy: Taxonomy, keys: [Key], key: Key) {
  require taxonomy.is_valid() and keys.has(key)
  claim not taxonomy.is_loop(keys)
  decreases taxonomy.depth_of(key)

  if taxonomy.knows(key) and taxonomy.target_of(key) is some(target) and keys.has(target) {
    leaves_loop(taxonomy, keys, target)
  }
}
