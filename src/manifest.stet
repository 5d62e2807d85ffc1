// What a folder holds, by name and checksum. Times and sizes can't tell a later run whether it has
// the same files, since a copy changes the one and an edit may keep the other.
import file_trees
import io
import sha256
import ./refusal { Refusal }

pub type Digest = [u8; 32]
pub data Entry { name: Text, digest: Digest }

// The entries are sorted by name.
pub data Manifest { entries: List<Entry> }

pub fn Manifest.of(folder: io.Folder) -> Manifest {
  var entries = List<Entry>()
  for name in folder.list_names() {
    if folder.stat(name)?.kind != :file { fail Refusal("{name} isn't a regular file") }
    if file_trees.is_unfinished(name) or folder.is_open_for_writing(name) == true {
      fail Refusal("{name} is still being written")
    }

    entries.push(Entry { name, digest: digest_of(folder, name) })
  }

  Manifest { entries }
}

pub fn Manifest.names(self) -> List<Text> { @entries.map(entry => entry.name) }

pub fn digest_of(folder: io.Folder, path: Str) -> Digest {
  var hash = sha256.Sha256.new()
  folder.open(path).read_with(chunk => hash.add(chunk))
  hash.digest()
}
