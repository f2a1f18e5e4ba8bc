// Finds the folder that a station gets next. One that a dispute holds back is never found.
part of folders

spec fn Folder.is_queued(self) -> Bool { @stage is :waiting and not @filing.is_held }

spec fn Folder.is_repaired_for(self, station: Str) -> Bool {
  @stage is :repaired(holder) and holder == station and not @filing.is_held
}

spec fn Folder.is_queued_for(self, station: Str) -> Bool {
  @is_queued() or @is_repaired_for(station)
}

spec fn Folder.is_unreported_by(self, station: Str) -> Bool {
  @stage is :out(holder) and holder == station and not @filing.is_held
}

// ## The folder that a station has yet to report

pub fn Folders.has_unreported(self, station: Str) -> Bool { @first_unreported(station) is not none }

fn Folders.first_unreported(self, station: Str) -> Text? {
  claim if result is some(id) {
    @rows.row(id) is some(folder) and folder.is_unreported_by(station)
  }

  claim every other: Text {
    if @rows.row(other) is some(rival) and rival.is_unreported_by(station) {
      result is some(id) and id <= other
    }
  }

  @rows.all_with_key(it => it.unreported, station).limit(1).keys().first()
}

// ## The folders that are waiting

// Returns the first of the waiting folders that a station can get, which leaves out the repaired
// ones of other stations.
pub fn Folders.first_for(self, station: Str) -> Text? {
  claim if result is some(id) {
    @rows.row(id) is some(folder) and folder.is_queued_for(station)
  }

  claim every other: Text {
    if @rows.row(other) is some(rival) and rival.is_queued_for(station) {
      result is some(id)
        and @rows.row(id) is some(folder)
        and (folder.filing.accepted, id) <= (rival.filing.accepted, other)
    }
  }

  repaired = @first_repaired(station) else return @first_in_queue()
  queued = @first_in_queue() else return repaired
  if @sort_key(repaired) < @sort_key(queued) { repaired } else { queued }
}

fn Folders.sort_key(self, id: Text) -> (Key, Text) {
  folder = @rows.get(id) else panic("the id came from an index")
  (folder.filing.accepted, id)
}

pub fn Folders.has_repaired(self, station: Str) -> Bool { @first_repaired(station) is not none }

pub fn Folders.is_repaired_next(self, station: Str) -> Bool {
  @first_repaired(station) is some(id) and @first_for(station) == id
}

// ## The first in an index
// Both lookups find the first accepted name, and then the first id under it. That takes two steps
// because a proof only knows that ties come in order of id when the walk is over a single key.

pub fn Folders.first_in_queue(self) -> Text? {
  claim if result is some(id) { @rows.row(id) is some(folder) and folder.is_queued() }
  claim every other: Text {
    if @rows.row(other) is some(rival) and rival.is_queued() {
      result is some(id)
        and @rows.row(id) is some(folder)
        and (folder.filing.accepted, id) <= (rival.filing.accepted, other)
    }
  }

  first = try @rows.all_by(it => it.queue).limit(1).values().first()
  @rows.all_with_key(it => it.queue, first.filing.accepted).limit(1).keys().first()
}

fn Folders.first_repaired(self, station: Str) -> Text? {
  claim if result is some(id) {
    @rows.row(id) is some(folder) and folder.is_repaired_for(station)
  }

  claim every other: Text {
    if @rows.row(other) is some(rival) and rival.is_repaired_for(station) {
      result is some(id)
        and @rows.row(id) is some(folder)
        and (folder.filing.accepted, id) <= (rival.filing.accepted, other)
    }
  }

  first = try @rows.all_by(it => it.repaired).under(station).limit(1).values().first()
  @rows.all_with_key(it => it.repaired, (station, first.filing.accepted)).limit(1).keys().first()
}
