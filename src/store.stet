// The registry's folder, and how processes share it.
//
// `pages` holds the trees, and `state` says where their roots are. A commit writes new pages, syncs
// them and then replaces `state` by a rename, so a kill leaves all of it or none. Writers take
// turns. A reader takes a snapshot, which waits for nobody and holds nobody up.
import bytes { Bytes }
import crc
import io
import system { Disk }
import ./byte_locks
import ./catch_up { Backlog }
import ./damage { Damaged, Spoiled }
import ./definitions { Definition }
import ./index { Index }
import ./pages { PageSize, Pages }
import ./record { Id }
import ./site { Site }
import ./space { Extent, Space }
import ./stays { Record }
import ./tree { Contents, Cursor, Tree }
import ./turns

pub data Catalog {
  records: Tree = Tree {},
  record_count: Size = 0,
  indexes: Map<Text, Index> = Map(),
  past_stay_count: Size = 0,
}

// The most entries that the records could give an index.
pub fn Catalog.most_entries(self, definition: Definition) -> Size {
  @record_count + if definition.takes_past_stays() { @past_stay_count } else { 0 }
}

// Returns the catch-up files of the indexes that are being built.
pub fn Catalog.backlogs(self) -> List<Backlog> {
  @indexes.filter_map((_, each) => if each.status is :building(build) {
    build.backlog
  } else {
    none
  })
}

fn Catalog.trees(self) -> List<Tree> {
  claim result.has(@records)
  claim every _, each in @indexes {
    every tree in each.trees() { result.has(tree) }
  }

  var trees: List<Tree> = [@records]
  for _, each in @indexes { trees += each.trees() }
  trees
}

data State { generation: Size, page_size: PageSize, space: Space, catalog: Catalog }
State is Bytes { is_saved = true }

// The registry as one commit left it.
pub type Snapshot { pub readonly catalog: Catalog, pub readonly pages: Pages }

// The right to change the registry, until this is dropped. Nothing is saved before `commit`.
pub type Turn {
  pub readonly folder: read io.Folder,
  pub catalog: Catalog,
  pub pages: Pages,
  lock: io.Lock,
}

// Does nothing if the registry is there already.
pub fn create(site: Site, page_size: PageSize = 4096) {
  folder = site.folder
  _lock = wait_for_turn(site)
  if folder.exists("state") {
    _ = snapshot(folder)  // This fails if what's there isn't a registry.
    return folder.sync()
  }

  if folder.open_to_write("pages").size() > 0 {
    fail Damaged { what: "it has a file of pages but no state" }
  }

  save_state(folder, State { generation: 0, page_size, space: Space {}, catalog: Catalog {} })
}

// A reader locks the byte of `pages` whose offset is its generation.
pub fn snapshot(folder: io.Folder) -> Snapshot {
  file = folder.open("pages")

  // Until ours is known, lock every generation that it could be, or a writer could reuse its pages.
  earliest = load_state(folder).generation
  byte_locks.set(file, earliest, byte_locks.limit, :shared)
  state = load_state(folder)
  byte_locks.set(file, earliest, state.generation, :unlock)
  byte_locks.set(file, state.generation + 1, byte_locks.limit, :unlock)
  Snapshot { catalog: state.catalog, pages: pages_of(file, state) }
}

// Returns none if there's no such record.
pub fn Snapshot.record(self, id: Id) -> Record? {
  {
    var cursor = @catalog.records.cursor(@pages)
    if cursor.find(@pages, record.key_of(id)) { stays.decode(cursor.value()) } else { none }
  } catch Spoiled(spoiled) {
    fail spoiled.in_records()
  }
}

// Returns a record that an index has an entry for, as it's stored. Only that index can be
// `Spoiled`.
pub fn Snapshot.indexed_record(self, edit records: Cursor, id: Id) -> List<u8> {
  claim records.tree == old records.tree
  claim every stored: Contents {
    if succeeds and records.tree.holds(stored) { stored.get(record.key_of(id)) == result }
  }

  exists = records.find(@pages, record.key_of(id)) catch Spoiled(spoiled) {
    fail spoiled.in_records()
  }

  if not exists {
    fail Spoiled { what: "it has record {id}, which doesn't exist" }
  }

  copy records.value()
}

fn wait_for_turn(site: Site) -> io.Lock {
  lock = turns.wait(site.folder)
  site.expect_in_place()
  lock
}

pub fn begin(site: Site) -> Turn {
  // No step or batch begins on a registry that was moved while the writer waited, or before that.
  claim if succeeds {
    turns.wait returned _ and after turns.wait(_) returned _ { Site.expect_in_place returned _ }
  }

  folder = site.folder
  lock = wait_for_turn(site)

  // The last writer may have been killed just after its rename. Until that's durable, a power cut
  // can bring back the state before it, whose pages this turn is about to reuse.
  folder.sync()
  state = load_state(folder)
  file = open_committed(folder, "pages", state.space.page_count * state.page_size)
  var pages = pages_of(file, state)
  pages.space.reclaim(byte_locks.held(pages.file, 0, state.generation))
  Turn { folder, catalog: state.catalog, pages, lock }
}

pub fn Turn.commit(edit self) {
  // The state never refers to pages that a power cut could take away.
  claim before save_state(_, _) {
    any io.File.sync(synced) returned _ { synced.name == (old self).pages.file.name }
  }

  claim if succeeds { save_state returned _ }

  if @pages.space.may_have_strays { retire_strays(edit @pages, @catalog) }
  @pages.file.sync()
  @pages.space.join_retired()
  save_state(@folder, State {
    generation: @pages.next_generation,
    page_size: @pages.page_size,
    space: @pages.space,
    catalog: @catalog,
  })

  @pages.next_generation += 1
}

// The tree's pages have been listed, and each is among the extents.
spec fn is_all_in(tree: Tree, extents: [Extent]) -> Bool {
  any Tree.extents(listed, _) returned found {
    listed == tree and every extent in found { extents.has(extent) }
  }
}

// If any branch can't be read, a stray can't be told from the pages below that branch. So they're
// all left for a later commit, and this one goes on.
fn retire_strays(edit pages: Pages, catalog: Catalog) {
  // No page is taken for a stray until each page of the records and of every index is known.
  claim before Space.retire_strays(_, in_trees, until) {
    until == (old pages).next_generation
      and is_all_in(catalog.records, in_trees)
      and every _, each in catalog.indexes {
        every tree in each.trees() { is_all_in(tree, in_trees) }
      }
  }

  claim if Tree.extents never failed _ { Space.retire_strays returned _ }

  var in_trees = List<Extent>()
  trees = catalog.trees()
  for at, each in trees {
    invariant every done in trees[..at] { is_all_in(done, in_trees) }

    in_trees += each.extents(pages) catch _ { return }
  }

  pages.space.retire_strays(in_trees, pages.next_generation)
}

// Opens a file to write, and cuts off what an unfinished commit left after its first `size` bytes.
// Writing over that isn't enough: if its sync failed, no later sync would save that space.
pub fn open_committed(folder: io.Folder, name: Str, size: Size) -> io.File {
  file = folder.open_to_write(name, create: false)
  if file.size() < size { fail Damaged { what: "{file.name} is cut short" } }
  if file.size() == size { return file }

  match Disk.truncate_and_reopen(file.into_handle(), size) {
    :ok(handle) => io.File.of(handle, folder.name_of(name))
    :failed(reason) => fail folder.error(name, reason)
  }
}

fn pages_of(take file: io.File, state: State) -> Pages {
  Pages {
    file,
    page_size: state.page_size,
    space: state.space,
    next_generation: state.generation + 1,
  }
}

fn save_state(folder: io.Folder, state: State) {
  claim if succeeds { io.Folder.save(durable: true) returned _ }

  body = bytes.encode(state)
  folder.save("state", concat([crc.crc32c(0, body).le_bytes(), body]))
}

fn load_state(folder: io.Folder) -> State {
  saved = folder.read("state")
  if saved.size < 4 or saved.le32(0) != crc.crc32c(0, saved[4..]) {
    fail Damaged { what: "the state has the wrong checksum" }
  }

  bytes.try_decode<State>(saved[4..]) else fail Damaged { what: "the state has an unknown format" }
}
