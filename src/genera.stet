// What curators have recorded about a whole genus. It isn't copied to the genus's names, so it
// covers those that are recorded later, and stays apart from what each name has of its own.
part of taxonomy

pub data GenusEntry { is_disputed: Bool = false }

// A genus has no row until it's first edited.
pub fn Taxonomy.genus_entry(self, genus: Genus) -> GenusEntry {
  @genera.get(genus) else GenusEntry {}
}

pub fn Taxonomy.has_genus(self, genus: Genus) -> Bool {
  claim result == @knows_genus(genus)

  not @entries.all_with_key(it => it.genus, genus).limit(1).keys().is_empty()
}

pub fn Taxonomy.names_in(self, genus: Genus) -> List<Key> {
  claim every key: Key { result.has(key) == (@knows(key) and genus_of(key) == genus) }

  @entries.all_with_key(it => it.genus, genus).keys()
}

// Opens or closes a genus's dispute. Returns the names whose filing may have changed.
pub fn Taxonomy.set_genus_disputed(edit self, genus: Genus, is_disputed: Bool) -> List<Key> {
  claim @sets_genus_dispute(old self, genus, is_disputed)
  claim @has_same_names(old self) and @has_same_links(old self)
  claim if old @is_valid() { @is_valid() }
  claim @lists_changes(old self, result)

  @genera.put(genus, GenusEntry { ..@genus_entry(genus), is_disputed })
  @refresh_from(@deepest_first(genus))
}

// The names in a genus, in the order that suits `refresh_from` if no chain has gained a link.
fn Taxonomy.deepest_first(self, genus: Genus) -> List<Key> {
  @names_in(genus).sorted_by(key => -@entry(key).depth)
}
