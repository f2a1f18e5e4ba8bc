// The stored data, and the edits that can be made to it. An edit runs on a draft, which is
// discarded if it fails.
import system
import server/saved_state
import server/store
import ./folders { Folder, Folders, Outcome }
import ./names { genus_of, Family, Genus, Key, Name }
import ./refusal { Refusal }
import ./taxonomy { Taxonomy }

// An edit to a name refiles everything under it in one change. These quotas keep that change short,
// since every other client waits for it.
const max_names_per_accepted_name = 10_000
const max_folders_per_accepted_name = 25_000

pub type State {
  pub readonly taxonomy: Taxonomy = Taxonomy.new(),
  pub readonly folders: Folders = Folders.new(),
}

pub State is store.Tables

pub const database = saved_state.Database<State>.new()

// An edit to a genus refiles all of it in one change too, and a genus can grow to any size while
// it's moved or disputed. With a limit on a change, that could never be undone.
pub const store_options: saved_state.Options = saved_state.Options {
  max_change_bytes: system.no_limit,
}

pub fn State.new() -> State { State {} }

pub State is saved_state.Stored {
  fn rules(before: State, after: State, edit tx: saved_state.Tx) {
    kept_folders = tx.keeps_rule(
      "a folder goes to one station, in its turn, and keeps its label, and its report until a repair",
      after.folders.keeps_rules(before.folders),
    )
    proved require kept_folders
    proved require after.folders.keeps_imaged(before.folders)
    proved require if before.is_valid() { after.is_valid() }
  }
}

// A new State is valid, and `rules` has every change prove that it stays so.
spec fn State.is_valid(self) -> Bool { @taxonomy.is_valid() and @is_filed_except([]) }

pub proof fn new_state_is_valid() { claim State {}.is_valid() }

// Whether each folder has its label's filing, apart from those with one of the `stale` labels.
spec fn State.is_filed_except(self, stale: [Key]) -> Bool {
  every id: Text {
    if @folders.row(id) is some(folder) {
      stale.has(folder.label) or @taxonomy.filing_of(folder.label) == folder.filing
    }
  }
}

// While a genus is moved, none of its names is accepted, and no folder is filed under it.
pub proof fn nothing_is_filed_in_moved_genus(state: State, key: Key, id: Text) {
  require state.is_valid() and state.taxonomy.move_of(genus_of(key)) is not none
  claim state.taxonomy.filing_of(key)?.accepted != key
  claim state.folders.row(id)?.filing.accepted != key

  if state.taxonomy.knows(key) { taxonomy.chain_ends_at_filing(state.taxonomy, key) }
  if state.folders.row(id) is some(folder) {
    taxonomy.chain_ends_at_filing(state.taxonomy, folder.label)
  }
}

// ## Curators
// Each edit's claims say when it's refused, and what becomes of the names, links, moves,
// disputes and folders. One that's refused as `crowded` has been made in full on the draft.

pub fn State.add_folder(edit self, id: Str, label: Name) {
  spec before = old self
  claim if succeeds and before.is_valid() { @is_valid() }
  claim if names.is_mixed(before.taxonomy.spelling_of(label.key) else label.spelling) {
    fails :bad
  } else if before.folders.row(id) is not none {
    fails :exists
  } else {
    (if @is_crowded(label.key) { fails :crowded } else { succeeds })
      and @folders.row(id)?.label == label.key
      and @folders.row(id)?.stage == some(:waiting)
  }

  // No folder is added under a name that would be shown as mixed.
  claim if succeeds {
    @taxonomy.spelling_of(label.key) is some(shown) and not names.is_mixed(shown)
  }

  claim @folders.differs_only_at(before.folders, id)
  claim @taxonomy.adds_names(before.taxonomy, [label])
  claim @taxonomy.has_same_links_and_moves(before.taxonomy)
    and @taxonomy.has_same_disputes(before.taxonomy)

  @taxonomy.record(label)
  entry = @taxonomy.entry(label.key)

  // A name that's known as mixed can be typed so that it isn't, with a micro sign for a Greek mu.
  if names.is_mixed(entry.spelling) { fail Refusal.bad }
  @folders.add(id, label.key, entry.filing)
  @check_quotas(label.key)
}

pub fn State.remove_folder(edit self, id: Str) {
  spec before = old self
  claim succeeds == (before.folders.row(id)?.stage == some(:waiting))
  claim if succeeds { @folders.row(id) is none }
  claim @folders.differs_only_at(before.folders, id) and identical(@taxonomy, before.taxonomy)

  @folders.remove(id)
}

pub fn State.repair_folder(edit self, id: Str) {
  spec before = old self
  claim match before.folders.row(id)?.stage {
    none => fails :missing
    some(:finished(station, :damaged)) =>
      succeeds and @folders.row(id)?.stage == some(:repaired(station))
    else => fails :undamaged and identical(@folders, before.folders)
  }

  claim @folders.differs_only_in_stage_of(before.folders, id)
  claim identical(@taxonomy, before.taxonomy)

  @folders.repair(id)
}

pub fn State.spell(edit self, name: Name) {
  spec before = old self
  claim if succeeds and before.is_valid() { @is_valid() }
  claim if not before.taxonomy.knows(name.key) and @is_crowded(name.key) {
    fails :crowded
  } else {
    succeeds
  }

  claim @taxonomy.sets_spelling(before.taxonomy, name)
  claim @taxonomy.has_same_links_and_moves(before.taxonomy)
    and @taxonomy.has_same_disputes(before.taxonomy)
  claim identical(@folders, before.folders)

  // No folder gets past a dispute, or is held back or misfiled, because a name was respelled.
  claim every id: Text {
    if before.is_valid() and @folders.row(id) is some(folder) {
      @is_held_back(folder) == before.is_held_back(folder)
        and @sort_key(id, folder) == before.sort_key(id, folder)
    }
  } by {
    if before.is_valid() and @folders.row(id) is some(folder) {
      taxonomy.chain_is_unchanged(before.taxonomy, @taxonomy, folder.label)
    }
  }

  is_new = not @taxonomy.has(name.key)
  @taxonomy.spell(name)
  if is_new { @check_quotas(name.key) }
}

pub fn State.make_synonym(edit self, name: Name, target: Name) {
  spec before = old self
  claim if succeeds and before.is_valid() { @is_valid() }
  claim (fails :cycle) == before.taxonomy.leads_to(target.key, name.key)
  claim if not fails :cycle {
    (if @is_crowded(name.key) { fails :crowded } else { succeeds })
      and @taxonomy.sets_link(before.taxonomy, name.key, target.key)
  }

  claim if before.is_valid() and not fails :cycle {
    @taxonomy.adds_names(before.taxonomy, [name, target])
  }

  claim @taxonomy.has_same_disputes(before.taxonomy)
  claim @folders.differs_only_in_filing(before.folders)

  @taxonomy.record(target)
  @refile(@taxonomy.link(name, target.key))
  @check_quotas(name.key)
}

pub fn State.accept(edit self, key: Key) {
  spec before = old self
  claim if succeeds and before.is_valid() { @is_valid() }
  claim if not before.taxonomy.knows(key) {
    fails :missing
  } else if before.taxonomy.move_of(genus_of(key)) is not none {
    fails :moved
  } else {
    succeeds
  }

  claim if succeeds { @taxonomy.sets_link(before.taxonomy, key, none) }
  claim @taxonomy.has_same_names(before.taxonomy) and @taxonomy.has_same_disputes(before.taxonomy)
  claim @folders.differs_only_in_filing(before.folders)

  if not @taxonomy.has(key) { fail Refusal.missing }
  @refile(@taxonomy.accept(key))
}

// An unknown name may be a typing mistake. A dispute about it would hold nothing back, and a folder
// can't be called back once it's out, so the curator has to be told.
pub fn State.set_name_disputed(edit self, key: Key, is_disputed: Bool) {
  spec before = old self
  claim if succeeds and before.is_valid() { @is_valid() }
  claim if before.taxonomy.knows(key) { succeeds } else { fails :missing }
  claim if succeeds { @taxonomy.sets_dispute(before.taxonomy, key, is_disputed) }
  claim @taxonomy.has_same_names(before.taxonomy)
    and @taxonomy.has_same_links_and_moves(before.taxonomy)
  claim @folders.differs_only_in_filing(before.folders)

  if not @taxonomy.has(key) { fail Refusal.missing }
  @refile(@taxonomy.set_name_disputed(key, is_disputed))
}

pub fn State.set_genus_disputed(edit self, genus: Genus, is_disputed: Bool) {
  spec before = old self
  claim if succeeds and before.is_valid() { @is_valid() }
  claim if before.taxonomy.knows_genus(genus) { succeeds } else { fails :missing }
  claim if succeeds {
    @taxonomy.sets_genus_dispute(before.taxonomy, genus, is_disputed)
  }

  claim @taxonomy.has_same_names(before.taxonomy)
    and @taxonomy.has_same_links_and_moves(before.taxonomy)
  claim @folders.differs_only_in_filing(before.folders)

  if not @taxonomy.has_genus(genus) { fail Refusal.missing }
  @refile(@taxonomy.set_genus_disputed(genus, is_disputed))
}

pub fn State.move_genus(edit self, genus: Genus, family: Family) {
  spec before = old self
  claim if succeeds and before.is_valid() { @is_valid() }
  claim if not before.taxonomy.knows_genus(genus) {
    fails :missing
  } else if before.taxonomy.leads_back(genus, family) {
    fails :cycle
  } else {
    @taxonomy.sets_move(before.taxonomy, genus, family)
      and @taxonomy.adds_names(before.taxonomy, [])
      and if before.is_valid() {
        if @taxonomy.has_loop() {
          fails :cycle
        } else if @crowds_genus(genus) {
          fails :crowded
        } else {
          succeeds
        }
      }
  }

  claim @taxonomy.has_same_disputes(before.taxonomy)
  claim @folders.differs_only_in_filing(before.folders)

  if not @taxonomy.has_genus(genus) { fail Refusal.missing }
  @refile(@taxonomy.move_genus(genus, family))
  proof if before.is_valid() { taxonomy.valid_has_no_loop(@taxonomy) }
  @check_genus_quotas(genus)
}

// This only splits groups, so it can't pass a quota.
pub fn State.unmove(edit self, genus: Genus) {
  spec before = old self
  claim if succeeds and before.is_valid() { @is_valid() }
  claim if before.taxonomy.knows_genus(genus) { succeeds } else { fails :missing }
  claim if succeeds { @taxonomy.sets_move(before.taxonomy, genus, none) }
  claim @taxonomy.has_same_names(before.taxonomy) and @taxonomy.has_same_disputes(before.taxonomy)
  claim @folders.differs_only_in_filing(before.folders)

  if not @taxonomy.has_genus(genus) { fail Refusal.missing }
  @refile(@taxonomy.unmove(genus))
}

fn State.refile(edit self, labels: [Key]) {
  claim @folders.differs_only_in_filing(old @folders)
  claim if old @is_filed_except(labels) { @is_filed_except([]) }

  for done, label in labels {
    invariant if old @is_filed_except(labels) { @is_filed_except(labels[done..]) }

    @folders.refile(label, @taxonomy.entry(label).filing)
  }
}

// Whether the group that a name is filed in is over either of the quotas in NOTES.md.
spec fn State.is_crowded(self, key: Key) -> Bool {
  @taxonomy.filing_of(key) is some(filing)
    and (@taxonomy.names_under(filing.accepted).size() > 10_000
      or @folders.filed_under(filing.accepted).size() > 25_000)
}

fn State.check_quotas(self, key: Key) {
  accepted = @taxonomy.entry(key).filing.accepted
  if @taxonomy.count_under(accepted) > max_names_per_accepted_name { fail Refusal.crowded }
  if @folders.count_under(accepted) > max_folders_per_accepted_name { fail Refusal.crowded }
}

// A move only adds to the groups that its genus's names are now filed in.
spec fn State.crowds_genus(self, genus: Genus) -> Bool {
  any key: Key { genus_of(key) == genus and @is_crowded(key) }
}

fn State.check_genus_quotas(self, genus: Genus) {
  claim if @crowds_genus(genus) { fails :crowded } else { succeeds }

  keys = @taxonomy.names_in(genus)
  for done, key in keys {
    invariant every i in 0..done { not @is_crowded(keys[i]) }

    @check_quotas(key)
  }
}

// ## Stations

// These three go by the links, moves and disputes themselves, and not by any recorded filing.
spec fn State.is_held_back(self, folder: Folder) -> Bool {
  @taxonomy.has_dispute(@taxonomy.chain_of(folder.label))
}

spec fn State.is_ready_for(self, folder: Folder, station: Str) -> Bool {
  (folder.stage is :waiting or folder.stage == :repaired(station)) and not @is_held_back(folder)
}

spec fn State.sort_key(self, id: Text, folder: Folder) -> (Text, Text, Text, Text) {
  name = @taxonomy.accepted_name(folder.label)
  (name.family, name.genus, name.epithet, id)
}

pub fn State.hand_out(edit self, station: Str) -> Text? {
  spec before = old self

  // **One station.** The folder was nobody else's, and is now this station's.
  claim if result is some(id) {
    before.folders.row(id) is some(was)
      and (was.stage is :waiting or was.stage == :out(station) or was.stage == :repaired(station))
      and @folders.row(id)?.stage == some(:out(station))
  }

  // **Disputes.** No name in its chain is disputed, or in a disputed genus.
  claim if before.is_valid() and result is some(id) {
    before.folders.row(id) is some(folder) and not before.is_held_back(folder)
  }

  // **Order.** If any folder is ready for the station, it gets one. One that leaves the queue sorts
  // no later than any other that's ready for it, with ties going by id.
  claim every other: Text {
    if before.is_valid()
        and before.folders.row(other) is some(rival)
        and before.is_ready_for(rival, station) {
      result is some(id)
        and before.folders.row(id) is some(folder)
        and (folder.stage is :out(_)
          or before.sort_key(id, folder) <= before.sort_key(other, rival))
    }
  }

  // **No folder is left behind.** A station gets nothing new while it has a folder to report,
  // unless a dispute holds that back.
  claim every other: Text {
    if before.is_valid()
        and before.folders.row(other) is some(own)
        and own.stage == :out(station)
        and not before.is_held_back(own) {
      result is some(id) and id <= other and before.folders.row(id)?.stage == some(:out(station))
    }
  }

  // **Nothing else changes.**
  claim identical(@taxonomy, before.taxonomy)
  claim match result {
    some(id) => @folders.differs_only_in_stage_of(before.folders, id)
    none => identical(@folders, before.folders)
  }

  // The indexes go by each folder's filing, so show that it agrees with the folder's chain.
  prove every id: Text {
    if @is_valid() and @folders.row(id) is some(folder) {
      folder.filing.is_held == @is_held_back(folder)
        and folder.filing.accepted == @taxonomy.accepted_name(folder.label)
    }
  } by {
    if @is_valid() and @folders.row(id) is some(folder) {
      taxonomy.chain_ends_at_filing(@taxonomy, folder.label)
    }
  }

  @folders.hand_out(station)
}

pub fn State.report(edit self, id: Str, station: Str, outcome: Outcome) {
  spec before = old self
  spec is_repaired = before.folders.row(id)?.stage == some(:repaired(station))

  // A report is accepted exactly when the folder is out with that station, or it's a repeat.
  claim succeeds
    == (before.folders.row(id)?.stage == some(:out(station))
      or before.folders.row(id)?.stage == some(:finished(station, outcome))
      or (is_repaired and outcome is :damaged))

  // A repair doesn't change the reply to a report.
  claim if before.folders.row(id)?.stage is some(:finished(holder, :damaged) | :repaired(holder)) {
    if holder != station {
      fails :unsent
    } else if outcome is :imaged {
      fails :reported
    } else {
      succeeds
    }
  }

  claim identical(@taxonomy, before.taxonomy)
  claim if succeeds and not is_repaired {
    @folders.row(id)?.stage == some(:finished(station, outcome))
      and @folders.differs_only_in_stage_of(before.folders, id)
  } else {
    identical(@folders, before.folders)
  }

  @folders.report(id, station, outcome)
}
