// The specimen folders.
import server/store
import ./names { Key }
import ./refusal { Refusal }

const id_punctuation = ascii_set("-_./:")

// A folder's barcode or catalog number.
pub type FolderId = Text where 1 <= it.size <= 64 and it.bytes.all(is_id_byte)

fn is_id_byte(byte: u8) -> Bool {
  byte.is_letter() or byte.is_digit() or id_punctuation.has(byte)
}

pub data Folder {
  label: Key,  // The name that's written on it.
}

pub type Folders { rows: store.Table<Text, Folder> = store.Table() }
pub Folders is store.Tables

pub fn Folders.new() -> Folders { Folders {} }

pub fn Folders.add(edit self, id: Str, label: Key) {
  if @rows.has(id) { fail Refusal.exists }
  @rows.insert(id, Folder { label })
}
