// The commands never break the rule about stations, so these tests break it on purpose.

// Returns whether the rule allows this edit, after station s1 was handed the folder F1.
fn is_allowed(make_edit: fn(edit Folders) fails Refusal) -> Bool {
  label = Key { family: "rosaceae", genus: "rosa", epithet: "canina" }
  var before = Folders.new()
  before.add("F1", label, Filing { accepted: label, is_held: false })
  expect before.hand_out("s1") == "F1"

  var after = copy before
  make_edit(edit after)
  after.keeps_stations(before)
}

test "a folder that's out can be reported, but can't be put back, passed on or removed" {
  expect is_allowed(folders => folders.report("F1", "s1", :imaged))
  expect not is_allowed(folders => folders.rows.remove("F1"))

  stage = each<Stage>(:waiting, :out("s2"), :finished("s2", :imaged))
  expect not is_allowed(folders => {
    _ = folders.rows.update("F1", folder => { folder.stage = stage })
  })
}
