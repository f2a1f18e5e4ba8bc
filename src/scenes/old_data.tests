// Each folder in old_data/ is what an earlier version saved, less the zeros that padded its log.
import server/scenarios { send_sigterm, write_file }
import ../main { expect_replies, make_edits, restart_with, send, sign_in, with_server }
import ./spellings { mixed_canina }

with scenarios

fn with_old_data(files: [(Str, [u8])], scenario: fn()) {
  with_server(() => {
    send_sigterm()
    for (file, contents) in files { write_file("old/{file}", contents) }
    restart_with(["--listen", "127.0.0.1:8090", "--data", "old"])
    scenario()
  })
}

// Before there was NAME, DISPUTE recorded names. This is from `DISPUTE Rosaceae Rosa alba` alone.
const before_name_command = embed "old_data/before_name_command/"

test "a name that an earlier version recorded by a dispute alone is known, and still disputed" {
  with_old_data(before_name_command, () => {
    sign_in("s1")
    make_edits(["ADD F1 Rosaceae Rosa alba"])
    expect send("s1", "NEXT 0") == "NONE"
    make_edits(["DISPUTE Rosaceae Rosa alba"])
  })
}

// The last version without moves saved this.
const before_genera = embed "old_data/before_genera/"

test "data from before genera gives the same answers, and its genera can be moved and disputed" {
  with_old_data(before_genera, () => {
    expect_replies("ann", [
      ("FOLDER F1", "OK F1 out s1 Aceraceae Acer rubrum = Aceraceae Acer rubrum"),
      ("FOLDER F2", "OK F2 waiting - Aceraceae Acer dasycarpum = Aceraceae Acer saccharinum"),
      ("FOLDER F3", "OK F3 held - Aceraceae Acer negundo = Aceraceae Acer negundo"),
      ("GENUS Aceraceae Acer", "OK moved=- disputed=no"),
      ("MOVE Aceraceae Acer = Sapindaceae", "OK"),
      ("FOLDER F2", "OK F2 waiting - Aceraceae Acer dasycarpum = Sapindaceae Acer saccharinum"),
      ("FOLDER F3", "OK F3 held - Aceraceae Acer negundo = Sapindaceae Acer negundo"),
      ("DISPUTE Aceraceae Acer", "OK"),
      ("COUNT", "OK waiting=0 held=2 out=1 imaged=0 damaged=0"),
    ])
  })
}

// The last version without repairs saved this, after s1 had reported F1 as damaged.
const before_repairs = embed "old_data/before_repairs/"

test "a folder that was damaged before there were repairs can be repaired" {
  with_old_data(before_repairs, () => {
    sign_in("s1")
    expect send("ann", "FOLDER F1") == "OK F1 damaged s1 Poaceae Poa annua = Poaceae Poa annua"
    make_edits(["REPAIRED F1"])
    expect send("s1", "NEXT 0") == "OK F1 Poaceae Poa annua = Poaceae Poa annua"
  })
}

// The last version that took mixed names saved this. F1 is a disputed Rosa canina, F2 has the mixed
// name that looks like it, and F3 is an Acer rubrum whose genus was moved to "-".
const before_mixed_names = embed "old_data/before_mixed_names/"

test "a saved mixed name takes no more folders, and it and a saved move to - can be put right" {
  with_old_data(before_mixed_names, () => {
    sign_in("s1")
    expect_replies("ann", [
      ("FOLDER F2", "OK F2 waiting - {mixed_canina} = {mixed_canina}"),
      ("FOLDER F3", "OK F3 waiting - Aceraceae Acer rubrum = - Acer rubrum"),
      ("MOVE Aceraceae Acer = -", "ERR bad"),
      ("ACCEPT Aceraceae Acer rubrum", "ERR moved"),
      ("DISPUTE {mixed_canina}", "OK"),
      ("SETTLE {mixed_canina}", "OK"),
      ("ADD F4 {mixed_canina}", "ERR bad"),
      ("NAME {mixed_canina}", "ERR bad"),
      ("SYNONYM {mixed_canina} = Rosaceae Rosa canina", "OK"),
      ("UNMOVE Aceraceae Acer", "OK"),
      ("COUNT", "OK waiting=1 held=2 out=0 imaged=0 damaged=0"),
    ])

    expect send("s1", "NEXT 0") == "OK F3 Aceraceae Acer rubrum = Aceraceae Acer rubrum"
  })
}
