// What any change to the folders has to keep to, and the terms in which claims describe a change.
part of folders

// ## The rules on every change

// Whether the change from `before` keeps the four rules below. They share one walk, since an edit
// to a name may refile thousands of folders.
pub fn Folders.keeps_rules(self, before: Folders) -> Bool {
  @rows.all_changes(before.rows, (id, was, now) => {
    keeps_station(was, now)
      and keeps_label(was, now)
      and moves_forward(was, now)
      and follows_queue(before, id, was, now)
  })
}

// A folder that had been handed out is still there, with the same station.
fn keeps_station(was: Folder?, now: Folder?) -> Bool {
  was?.station() is none or now?.station() == was?.station()
}

fn keeps_label(was: Folder?, now: Folder?) -> Bool {
  was is none or now is none or now?.label == was?.label
}

// A folder stays at its stage or goes on to the next. A report is final, unless it's of damage that
// has been repaired.
fn moves_forward(was: Folder?, now: Folder?) -> Bool {
  match (was?.stage, now?.stage) {
    (none, some(:waiting))
      | (some(:waiting), none | some(:out(_)))
      | (some(:out(_)), some(:finished(_, _)))
      | (some(:finished(_, :damaged)), some(:repaired(_)))
      | (some(:repaired(_)), some(:out(_))) => true
    (old_stage, new_stage) => old_stage == new_stage
  }
}

// A folder that leaves the queue was the first of those that its station could get.
fn follows_queue(before: Folders, id: Str, was: Folder?, now: Folder?) -> Bool {
  station = now?.station() else return true
  was_in_queue = was?.stage is none | some(:waiting | :repaired(_))
  not was_in_queue or now?.stage == was?.stage or before.first_for(station) == id
}

// Whether each folder that was imaged `before` still is.
pub spec fn Folders.keeps_imaged(self, before: Folders) -> Bool {
  every id: Text {
    if before.row(id)?.stage is some(:finished(_, :imaged)) {
      @row(id)?.stage == before.row(id)?.stage
    }
  }
}

// ## What a change leaves alone

pub spec fn Folders.differs_only_at(self, before: Folders, id: Text) -> Bool {
  every other: Text { other == id or @row(other) == before.row(other) }
}

pub spec fn Folders.differs_only_in_stage_of(self, before: Folders, id: Text) -> Bool {
  @differs_only_at(before, id)
    and @row(id)?.label == before.row(id)?.label
    and @row(id)?.filing == before.row(id)?.filing
}

pub spec fn Folders.differs_only_in_filing(self, before: Folders) -> Bool {
  every id: Text {
    @rows.row(id)?.label == before.rows.row(id)?.label
      and @rows.row(id)?.stage == before.rows.row(id)?.stage
  }
}
