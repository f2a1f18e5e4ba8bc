// The specimen folders: their stages, the table that holds them, and the edits to it.
part folder_queue, folder_rules

import server/store
import ./names { Key }
import ./refusal { Refusal }
import ./taxonomy { Filing }

const id_punctuation = ascii_set("-_./:")

// A folder's barcode or catalog number.
pub type FolderId = Text where 1 <= it.size <= 64 and it.bytes.all(is_id_byte)

fn is_id_byte(byte: u8) -> Bool {
  byte.is_letter() or byte.is_digit() or id_punctuation.has(byte)
}

// ## Stages

pub type Outcome = imaged | damaged

pub type Stage =
  | waiting
  | out(station: Text)
  | finished(station: Text, outcome: Outcome)
  | repaired(station: Text)  // It's waiting again, but only for the station that found it damaged.

pub data Folder {
  label: Key,      // The name that's written on it.
  filing: Filing,  // A copy of that name's filing, for the indexes.
  stage: Stage = :waiting,
}

pub fn Folder.station(self) -> Text? {
  claim (result is none) == (@stage is :waiting)
  claim if @stage is :out(holder) | :finished(holder, _) | :repaired(holder) { result == holder }

  match @stage {
    :waiting => none
    :out(station) | :finished(station, _) | :repaired(station) => station
  }
}

// A folder's stage, as a curator sees it.
pub type Status = waiting | held | out | imaged | damaged

pub fn Folder.status(self) -> Status {
  match @stage {
    :waiting | :repaired(_) => if @filing.is_held { :held } else { :waiting }
    :out(_) => :out
    :finished(_, :imaged) => :imaged
    :finished(_, :damaged) => :damaged
  }
}

// ## The table

data FolderIndexes {
  status: store.Index<Text>,
  label: store.Index<Key>,
  accepted: store.Index<Key>,
  queue: store.Index<Key>,             // The folders that any station can get, by accepted name.
  repaired: store.Index<(Text, Key)>,  // Those that only one can, by station and accepted name.
  unreported: store.Index<Text>,       // The folders that each station still has to photograph.
}

FolderIndexes is store.Indexes<Text, Folder> {
  fn add_keys(edit self, _id: Text, folder: Folder) {
    @status.add(folder.status().name)
    @label.add(folder.label)
    @accepted.add(folder.filing.accepted)
    if folder.filing.is_held { return }
    match folder.stage {
      :waiting => @queue.add(folder.filing.accepted)
      :out(station) => @unreported.add(station)
      :finished(_, _) => {}
      :repaired(station) => @repaired.add((station, folder.filing.accepted))
    }
  }
}

pub type Folders { rows: store.Table<Text, Folder, store.InMemory, FolderIndexes> = store.Table() }
pub Folders is store.Tables

pub fn Folders.new() -> Folders { Folders {} }

// ## Lookups

pub spec fn Folders.row(self, id: Text) -> Folder? { @rows.row(id) }

pub fn Folders.folder(self, id: Str) -> Folder { @rows.get(id) else fail Refusal.missing }

pub fn Folders.count(self, status: Status) -> Int { @rows.count_by(it => it.status, status.name) }

// Counts each station's folders that are out or repaired, which no other station can get. It reads
// every row, since the indexes by station leave out those that a dispute holds back.
pub fn Folders.count_outstanding(self) -> Map<Text, Int> {
  var counts = Map<Text, Int>()
  for row in @rows.all() {
    if row.value().stage is :out(station) | :repaired(station) { counts.increment(station) }
  }

  counts
}

// The folders that are filed under an accepted name, at any stage.
pub spec fn Folders.filed_under(self, accepted: Key) -> SpecMap<Text, Folder> {
  @rows.rows_with(it => it.accepted, accepted)
}

pub fn Folders.count_under(self, accepted: Key) -> Int {
  claim result == min(@filed_under(accepted).size(), 1 << 50)
  claim every id: Text {
    @filed_under(accepted).has(id) == (@row(id)?.filing.accepted == accepted)
  }

  @rows.count_by(it => it.accepted, accepted)
}

// Returns the first `limit` folders with a status, in order of id, that come after `after`.
pub fn Folders.list(self, status: Status, after: Str, limit: Size) -> List<(Text, Folder)> {
  @rows.all_with_key(it => it.status, status.name).after(after).limit(limit).to_list()
}

// ## Edits

pub fn Folders.add(edit self, id: Str, label: Key, filing: Filing) {
  if @rows.has(id) { fail Refusal.exists }
  @rows.insert(id, Folder { label, filing })
}

// A folder that has been handed out has to stay, or it could be added again and go to another
// station.
pub fn Folders.remove(edit self, id: Str) {
  if @folder(id).stage is not :waiting { fail Refusal.taken }
  @rows.remove(id)
}

pub fn Folders.repair(edit self, id: Str) {
  folder = @folder(id)
  :finished(station, :damaged) = folder.stage else fail Refusal.undamaged
  @rows.put(id, Folder { ..folder, stage: :repaired(station) })
}

pub fn Folders.refile(edit self, label: Key, filing: Filing) {
  claim @differs_only_in_filing(old self)
  claim every id: Text {
    if @rows.row(id) is some(folder) {
      if folder.label == label { folder.filing == filing } else { (old @rows).row(id) == folder }
    }
  }

  ids = @rows.all_with_key(it => it.label, label).keys()
  for done, id in ids {
    invariant every other: Text {
      if @rows.row(other) is some(folder) {
        if folder.label == label {
          folder.filing == filing or ids[done..].has(other)
        } else {
          (old @rows).row(other) == folder
        }
      }
    }

    _ = @rows.update(id, folder => { folder.filing = filing })
  }
}

// Returns the id of the folder that a station should photograph now. Until the station reports it,
// that's the same one each time, so a lost reply doesn't lose a folder. If a dispute holds that
// folder back, the station gets others meanwhile.
pub fn Folders.hand_out(edit self, station: Str) -> Text? {
  if @first_unreported(station) is some(id) { return id }
  id = try @first_for(station)
  _ = @rows.update(id, folder => { folder.stage = :out(station) })
  id
}

// A report may be repeated, in case its reply was lost. That mustn't undo a repair.
pub fn Folders.report(edit self, id: Str, station: Str, outcome: Outcome) {
  folder = @folder(id)
  if folder.station() != station { fail Refusal.unsent }
  if folder.stage is :repaired(_) {
    if outcome is not :damaged { fail Refusal.reported }
    return
  }

  if folder.stage is :finished(_, earlier) and earlier != outcome { fail Refusal.reported }
  @rows.put(id, Folder { ..folder, stage: :finished(station, outcome) })
}
