// The specimen folders, and the order in which stations get them.
import server/store
import ./names { Key }
import ./refusal { Refusal }
import ./taxonomy { Filing }

const id_punctuation = ascii_set("-_./:")

// A folder's barcode or catalog number.
pub type FolderId = Text where 1 <= it.size <= 64 and it.bytes.all(is_id_byte)

fn is_id_byte(byte: u8) -> Bool {
  byte.is_letter() or byte.is_digit() or id_punctuation.has(byte)
}

pub type Outcome = imaged | damaged

pub type Stage =
  | waiting
  | out(station: Text)
  | finished(station: Text, outcome: Outcome)
  | repaired(station: Text)  // It's waiting again, but only for the station that found it damaged.

pub data Folder {
  label: Key,      // The name that's written on it.
  filing: Filing,  // A copy of that name's filing, for the indexes.
  stage: Stage = :waiting,
}

pub fn Folder.station(self) -> Text? {
  claim (result is none) == (@stage is :waiting)
  claim if @stage is :out(holder) | :finished(holder, _) | :repaired(holder) { result == holder }

  match @stage {
    :waiting => none
    :out(station) | :finished(station, _) | :repaired(station) => station
  }
}

spec fn Folder.is_queued(self) -> Bool { @stage is :waiting and not @filing.is_held }

spec fn Folder.is_requeued_for(self, station: Str) -> Bool {
  @stage is :repaired(holder) and holder == station and not @filing.is_held
}

spec fn Folder.is_queued_for(self, station: Str) -> Bool {
  @is_queued() or @is_requeued_for(station)
}

spec fn Folder.is_unreported_by(self, station: Str) -> Bool {
  @stage is :out(holder) and holder == station and not @filing.is_held
}

// A folder's stage, as a curator sees it.
pub type Status = waiting | held | out | imaged | damaged

pub fn Folder.status(self) -> Status {
  match @stage {
    :waiting | :repaired(_) => if @filing.is_held { :held } else { :waiting }
    :out(_) => :out
    :finished(_, :imaged) => :imaged
    :finished(_, :damaged) => :damaged
  }
}

data FolderIndexes {
  status: store.Index<Text>,
  label: store.Index<Key>,
  accepted: store.Index<Key>,
  queue: store.Index<Key>,             // The folders that any station can get, by accepted name.
  repaired: store.Index<(Text, Key)>,  // Those that only one can, by station and accepted name.
  unreported: store.Index<Text>,       // The folders that each station still has to photograph.
}

FolderIndexes is store.Indexes<Text, Folder> {
  fn add_keys(edit self, _id: Text, folder: Folder) {
    @status.add(folder.status().name)
    @label.add(folder.label)
    @accepted.add(folder.filing.accepted)
    if folder.filing.is_held { return }
    match folder.stage {
      :waiting => @queue.add(folder.filing.accepted)
      :out(station) => @unreported.add(station)
      :finished(_, _) => {}
      :repaired(station) => @repaired.add((station, folder.filing.accepted))
    }
  }
}

pub type Folders { rows: store.Table<Text, Folder, store.InMemory, FolderIndexes> = store.Table() }
pub Folders is store.Tables

pub fn Folders.new() -> Folders { Folders {} }

// Whether the change from `before` keeps the four rules below. They share one walk, since an edit
// to a name may refile thousands of folders.
pub fn Folders.keeps_rules(self, before: Folders) -> Bool {
  @rows.all_changes(before.rows, (id, was, now) => {
    keeps_station(was, now)
      and keeps_label(was, now)
      and moves_forward(was, now)
      and follows_queue(before, id, was, now)
  })
}

// A folder that had been handed out is still there, with the same station.
fn keeps_station(was: Folder?, now: Folder?) -> Bool {
  was?.station() is none or now?.station() == was?.station()
}

fn keeps_label(was: Folder?, now: Folder?) -> Bool {
  was is none or now is none or now?.label == was?.label
}

// A folder stays at its stage or goes on to the next. A report is final, unless it's of damage that
// has been repaired.
fn moves_forward(was: Folder?, now: Folder?) -> Bool {
  match (was?.stage, now?.stage) {
    (none, some(:waiting))
      | (some(:waiting), none | some(:out(_)))
      | (some(:out(_)), some(:finished(_, _)))
      | (some(:finished(_, :damaged)), some(:repaired(_)))
      | (some(:repaired(_)), some(:out(_))) => true
    (old_stage, new_stage) => old_stage == new_stage
  }
}

// A folder that leaves the queue was the first of those that its station could get.
fn follows_queue(before: Folders, id: Str, was: Folder?, now: Folder?) -> Bool {
  station = now?.station() else return true
  was_in_queue = was?.stage is none | some(:waiting | :repaired(_))
  not was_in_queue or now?.stage == was?.stage or before.first_for(station) == id
}

pub spec fn Folders.row(self, id: Text) -> Folder? { @rows.row(id) }

// Whether each folder that was imaged `before` still is.
pub spec fn Folders.keeps_imaged(self, before: Folders) -> Bool {
  every id: Text {
    if before.row(id)?.stage is some(:finished(_, :imaged)) {
      @row(id)?.stage == before.row(id)?.stage
    }
  }
}

pub spec fn Folders.differs_only_at(self, before: Folders, id: Text) -> Bool {
  every other: Text { other == id or @row(other) == before.row(other) }
}

pub spec fn Folders.differs_only_in_stage_of(self, before: Folders, id: Text) -> Bool {
  @differs_only_at(before, id)
    and @row(id)?.label == before.row(id)?.label
    and @row(id)?.filing == before.row(id)?.filing
}

pub fn Folders.folder(self, id: Str) -> Folder { @rows.get(id) else fail Refusal.missing }

pub fn Folders.count(self, status: Status) -> Int { @rows.count_by(it => it.status, status.name) }

// Counts the folders that each station has yet to finish, and no other can. It reads every row,
// since the indexes by station leave out those that a dispute holds back.
pub fn Folders.count_unfinished(self) -> Map<Text, Int> {
  var counts = Map<Text, Int>()
  for row in @rows.all() {
    if row.value().stage is :out(station) | :repaired(station) { counts.increment(station) }
  }

  counts
}

// The folders that are filed under an accepted name, at any stage.
pub spec fn Folders.filed_under(self, accepted: Key) -> SpecMap<Text, Folder> {
  @rows.rows_with(it => it.accepted, accepted)
}

pub fn Folders.count_under(self, accepted: Key) -> Int {
  claim result == min(@filed_under(accepted).size(), 1 << 50)
  claim every id: Text {
    @filed_under(accepted).has(id) == (@row(id)?.filing.accepted == accepted)
  }

  @rows.count_by(it => it.accepted, accepted)
}

// Returns the first `limit` folders with a status, in order of id, that come after `after`.
pub fn Folders.list(self, status: Status, after: Str, limit: Size) -> List<(Text, Folder)> {
  @rows.all_with_key(it => it.status, status.name).after(after).limit(limit).to_list()
}

pub fn Folders.add(edit self, id: Str, label: Key, filing: Filing) {
  if @rows.has(id) { fail Refusal.exists }
  @rows.insert(id, Folder { label, filing })
}

// A folder that has been handed out has to stay, or it could be added again and go to another
// station.
pub fn Folders.remove(edit self, id: Str) {
  if @folder(id).stage is not :waiting { fail Refusal.taken }
  @rows.remove(id)
}

pub fn Folders.repair(edit self, id: Str) {
  folder = @folder(id)
  :finished(station, :damaged) = folder.stage else fail Refusal.undamaged
  @rows.put(id, Folder { ..folder, stage: :repaired(station) })
}

pub fn Folders.refile(edit self, label: Key, filing: Filing) {
  claim @differs_only_in_filing(old self)
  claim every id: Text {
    if @rows.row(id) is some(folder) {
      if folder.label == label { folder.filing == filing } else { (old @rows).row(id) == folder }
    }
  }

  ids = @rows.all_with_key(it => it.label, label).keys()
  for done, id in ids {
    invariant every other: Text {
      if @rows.row(other) is some(folder) {
        if folder.label == label {
          folder.filing == filing or ids[done..].has(other)
        } else {
          (old @rows).row(other) == folder
        }
      }
    }

    _ = @rows.update(id, folder => { folder.filing = filing })
  }
}

pub spec fn Folders.differs_only_in_filing(self, before: Folders) -> Bool {
  every id: Text {
    @rows.row(id)?.label == before.rows.row(id)?.label
      and @rows.row(id)?.stage == before.rows.row(id)?.stage
  }
}

// Returns the id of the folder that a station should photograph now. Until the station reports it,
// that's the same one each time, so a lost reply doesn't lose a folder. If a dispute holds that
// folder back, the station gets others meanwhile.
pub fn Folders.hand_out(edit self, station: Str) -> Text? {
  if @first_unreported(station) is some(id) { return id }
  id = try @first_for(station)
  _ = @rows.update(id, folder => { folder.stage = :out(station) })
  id
}

pub fn Folders.has_unreported(self, station: Str) -> Bool { @first_unreported(station) is not none }

fn Folders.first_unreported(self, station: Str) -> Text? {
  claim if result is some(id) {
    @rows.row(id) is some(folder) and folder.is_unreported_by(station)
  }

  claim every other: Text {
    if @rows.row(other) is some(rival) and rival.is_unreported_by(station) {
      result is some(id) and id <= other
    }
  }

  @rows.all_with_key(it => it.unreported, station).limit(1).keys().first()
}

// Returns the first of the waiting folders that a station can get, which leaves out the repaired
// ones of other stations.
pub fn Folders.first_for(self, station: Str) -> Text? {
  claim if result is some(id) {
    @rows.row(id) is some(folder) and folder.is_queued_for(station)
  }

  claim every other: Text {
    if @rows.row(other) is some(rival) and rival.is_queued_for(station) {
      result is some(id)
        and @rows.row(id) is some(folder)
        and (folder.filing.accepted, id) <= (rival.filing.accepted, other)
    }
  }

  repaired = @first_repaired(station) else return @first_in_queue()
  queued = @first_in_queue() else return repaired
  if @sort_key(repaired) < @sort_key(queued) { repaired } else { queued }
}

pub fn Folders.has_repaired(self, station: Str) -> Bool { @first_repaired(station) is not none }

pub fn Folders.is_repaired_next(self, station: Str) -> Bool {
  @first_repaired(station) is some(id) and @first_for(station) == id
}

fn Folders.sort_key(self, id: Text) -> (Key, Text) {
  folder = @rows.get(id) else panic("the id came from an index")
  (folder.filing.accepted, id)
}

fn Folders.first_repaired(self, station: Str) -> Text? {
  claim if result is some(id) {
    @rows.row(id) is some(folder) and folder.is_requeued_for(station)
  }

  claim every other: Text {
    if @rows.row(other) is some(rival) and rival.is_requeued_for(station) {
      result is some(id)
        and @rows.row(id) is some(folder)
        and (folder.filing.accepted, id) <= (rival.filing.accepted, other)
    }
  }

  first = try @rows.all_by(it => it.repaired).under(station).limit(1).values().first()
  @rows.all_with_key(it => it.repaired, (station, first.filing.accepted)).limit(1).keys().first()
}

pub fn Folders.first_in_queue(self) -> Text? {
  claim if result is some(id) { @rows.row(id) is some(folder) and folder.is_queued() }
  claim every other: Text {
    if @rows.row(other) is some(rival) and rival.is_queued() {
      result is some(id)
        and @rows.row(id) is some(folder)
        and (folder.filing.accepted, id) <= (rival.filing.accepted, other)
    }
  }

  // A proof only knows that ties come in order of id when the walk is over a single key.
  first = try @rows.all_by(it => it.queue).limit(1).values().first()
  @rows.all_with_key(it => it.queue, first.filing.accepted).limit(1).keys().first()
}

// A report may be repeated, in case its reply was lost. That mustn't undo a repair.
pub fn Folders.report(edit self, id: Str, station: Str, outcome: Outcome) {
  folder = @folder(id)
  if folder.station() != station { fail Refusal.unsent }
  if folder.stage is :repaired(_) {
    if outcome is not :damaged { fail Refusal.reported }
    return
  }

  if folder.stage is :finished(_, earlier) and earlier != outcome { fail Refusal.reported }
  @rows.put(id, Folder { ..folder, stage: :finished(station, outcome) })
}
