// Keeps a command to the registry that it began on.
//
// A path can come to lead elsewhere at any moment, as when a backup is moved into place. So a
// command opens the folder once, and reaches each file through that.
import io
import ./record { refused }

// The registry that a writer began on is no longer where it was.
pub data Moved {}

// A folder that's open to edit, and what a writer found there when it began. `pages` is none for a
// registry that may not have been made yet. It's kept open so that no new file can get its inode.
pub type Site { pub readonly folder: io.Folder, path: Path, real_path: Text, pages: io.File? }

pub fn open_to_read(path: Path) -> io.Folder { open_registry(() => io.Folder.open_to_read(path)) }

pub fn open(path: Path) -> Site {
  folder = open_registry(() => io.Folder.open_to_edit(path))
  Site { pages: folder.open("pages"), folder, path, real_path: locate(path) }
}

// Makes the folder if it's missing.
pub fn make(path: Path) -> Site {
  folder = io.Folder.open_or_create(path)
  Site { pages: none, folder, path, real_path: locate(path) }
}

fn open_registry(open_folder: fn() -> io.Folder fails io.Error) -> io.Folder {
  absent = refused("there's no registry there: run init first")
  folder = open_folder() catch io.Error { reason: :missing | :not_folder, .. } { fail absent }
  if not folder.exists("state") { fail absent }
  folder
}

// Runs a writer's whole command. However that ends, it fails with `Moved` if the registry has gone,
// since its answer would be taken to be about the newcomer.
pub fn Site.write<E>(self, work: fn(Site) fails E) {
  work(self) catch failure {
    @expect_in_place()
    fail failure
  }

  @expect_in_place()
}

pub fn Site.expect_in_place(self) {
  // A path such as `.` follows the folder wherever it goes, so only the real one shows that move.
  is_in_place = locate(@path) == @real_path
    and is_same(io.stat(@path), @folder.stat())
    and (@pages is none or is_same(@folder.stat("pages"), @pages?.stat()))
  if not is_in_place { fail Moved {} }
}

// Returns the real path of a folder that has been opened.
fn locate(path: Path) -> Text {
  io.real_path(path) catch io.Error { reason: :missing | :not_folder, .. } { fail Moved {} }
}

fn is_same(found: io.Stat?, expected: io.Stat?) -> Bool {
  found is some(one) and expected is some(other) and one.is_same_file(other)
}
