// The commands never break the rules on a change, so these tests break them on purpose.

fn rose(epithet: Str) -> Key { Key { family: "rosaceae", genus: "rosa", epithet } }

// Each folder's id says where it is. Station s1 has the first four.
fn sample_folders() -> Folders {
  var folders = Folders.new()
  for (id, epithet) in [
    ("done", "b"),
    ("damaged", "ba"),
    ("repaired", "bb"),
    ("out", "c"),
    ("first", "d"),
    ("second", "e"),
    ("held", "a"),
  ] {
    folders.add(id, rose(epithet), Filing { accepted: rose(epithet), is_held: id == "held" })
  }

  expect folders.hand_out("s1") == "done"
  folders.report("done", "s1", :imaged)
  for id in ["damaged", "repaired"] {
    expect folders.hand_out("s1") == id
    folders.report(id, "s1", :damaged)
  }

  expect folders.hand_out("s1") == "out"
  folders.repair("repaired")
  folders
}

// Returns the rules that an edit to the sample breaks.
fn broken_rules(make_edit: fn(edit Folders) fails Refusal) -> Text {
  before = sample_folders()
  var after = copy before
  make_edit(edit after)
  var broken = List<Text>()
  _ = after.rows.all_changes(before.rows, (id, was, now) => {
    if not keeps_station(was, now) { broken.push("stations") }
    if not keeps_label(was, now) { broken.push("labels") }
    if not moves_forward(was, now) { broken.push("forward") }
    if not follows_queue(before, id, was, now) { broken.push("queue") }
    true
  })

  expect after.keeps_rules(before) == broken.is_empty()
  broken.join(" ")
}

fn broken_by_move(id: Str, stage: Stage) -> Text {
  broken_rules(folders => {
    _ = folders.rows.update(id, folder => { folder.stage = stage })
  })
}

test "a folder that's out can be reported, but can't be put back, passed on or removed" {
  expect broken_rules(folders => folders.report("out", "s1", :imaged)) == ""
  expect broken_rules(folders => folders.rows.remove("out")) == "stations forward"
  expect broken_by_move("out", :waiting) == "stations forward"
  expect broken_by_move("out", :out("s2")) == "stations forward"
  expect broken_by_move("out", :finished("s2", :imaged)) == "stations"
}

test "a report can be repeated, but not changed or taken back" {
  expect broken_rules(folders => folders.report("done", "s1", :imaged)) == ""
  expect broken_by_move("done", :out("s1")) == "forward"
  expect broken_by_move("done", :finished("s1", :damaged)) == "forward"
  expect broken_rules(folders => folders.rows.remove("done")) == "stations forward"
}

test "only a damaged folder can be repaired, and it stays with its station" {
  expect broken_rules(folders => folders.repair("damaged")) == ""
  expect broken_by_move(each("done", "out"), :repaired("s1")) == "forward"
  expect broken_by_move("damaged", :repaired("s2")) == "stations"
  expect broken_by_move("damaged", :out("s1")) == "forward"
  expect broken_by_move(each("damaged", "repaired"), :waiting) == "stations forward"
}

test "a folder can be refiled, but not relabeled" {
  id = each("done", "repaired", "out", "first", "held")
  filing = Filing { accepted: rose("z"), is_held: true }
  expect broken_rules(folders => folders.refile(folders.folder(id).label, filing)) == ""
  expect broken_rules(folders => {
    _ = folders.rows.update(id, folder => { folder.label = rose("z") })
  }) == "labels"
}

test "only the first folder in the queue can leave it, and it can't skip being out" {
  expect broken_by_move("first", :out("s2")) == ""
  expect broken_by_move(each("second", "held"), :out("s2")) == "queue"
  expect broken_by_move("first", :finished("s2", :imaged)) == "forward"
}

test "a repaired folder only leaves the queue for its own station, in its turn" {
  expect broken_by_move("repaired", :out("s1")) == ""
  expect broken_by_move("repaired", :out("s2")) == "stations queue"
  expect broken_by_move("repaired", :finished("s1", each(Outcome.all))) == "forward"
  expect broken_by_move("first", :out("s1")) == "queue"
}

test "a folder can only be added as a waiting one" {
  (stage, broken) = each<(Stage, Text)>((:waiting, ""), (:out("s2"), "forward queue"))
  expect broken_rules(folders => {
    folders.rows.insert("new", Folder { ..folders.folder("first"), stage })
  }) == broken
}
