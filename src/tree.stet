// A copy-on-write B+tree that maps bytes to bytes. An edit writes new nodes up to a new root, so
// whoever holds the old root still sees the old tree.
import ./node { Draft, Link, Node }
import ./pages { Block, Pages }
import ./space { Extent }

pub data Tree { root: Link? = none }

// Stores the value under the key, or removes the key if there's no value.
pub data Edit { key: List<u8>, value: List<u8>? }

// Whether a tree has the key once the edits have been made in order.
pub spec fn is_present_after(edits: [Edit], key: [u8], was_present: Bool) -> Bool {
  claim result
    == if edits.last_where(each => each.key == key) is some(latest) {
      latest.value is not none
    } else {
      was_present
    }

  last = edits.last() else return was_present
  if last.key == key { return last.value is not none }
  is_present_after(edits[..edits.size - 1], key, was_present)
}

// Whatever a tree had, it has the same keys after either list of edits.
pub spec fn has_same_effect(edits: [Edit], others: [Edit]) -> Bool {
  every key: List<u8> {
    every was_present: Bool {
      is_present_after(edits, key, was_present) == is_present_after(others, key, was_present)
    }
  }
}

// So it makes no difference where the catch-up file is cut into steps.
pub proof fn edits_follow_on(first: [Edit], then: [Edit], key: [u8], was_present: Bool) {
  claim is_present_after(first + then, key, was_present)
    == is_present_after(then, key, is_present_after(first, key, was_present))
}

// Returns the last edit of each key, in the order that `apply` takes them.
pub fn net_effect(take edits: List<Edit>) -> List<Edit> {
  claim has_same_effect(result, old edits)
  claim every at in 1..result.size { result[at - 1].key.less(result[at].key) }

  // Once they're reversed, a key's first edit is its last, and neither later call changes which.
  spec given = edits
  edits.reverse()
  prove every key: List<u8> {
    edits.first_where(each => each.key == key) == given.last_where(each => each.key == key)
  }

  edits.sort_by(each => each.key[..])
  prove every key: List<u8> {
    edits.first_where(each => each.key == key) == given.last_where(each => each.key == key)
  }

  edits.dedup_by(each => each.key[..])
  prove every key: List<u8> {
    edits.first_where(each => each.key == key) == given.last_where(each => each.key == key)
  }

  prove every j in 0..edits.size {
    every i in 0..j { edits[i].key.less(edits[j].key) }
  }

  prove every key: List<u8> {
    edits.first_where(each => each.key == key) == edits.last_where(each => each.key == key)
  }

  edits
}

// Makes the edits, which are in the order of their keys with no key twice. Each node that they
// touch is written once, however many of them fall in it.
pub fn Tree.apply(edit self, edit pages: Pages, edits: [Edit]) {
  require every at in 1..edits.size { edits[at - 1].key < edits[at].key }

  if edits.is_empty() { return }
  var level = Draft()
  if @root is some(root) {
    rewrite(edit pages, root, edits, edit level)
  } else {
    var entries = Draft()
    for each in edits { add_edit(edit entries, each) }
    entries.write(edit pages, :leaf, edit level)
  }

  while level.count() > 1 {
    children = replace(edit level, Draft())
    children.write(edit pages, :branch, edit level)
  }

  @root = level.first_child()
}

// Adds to `parent` the nodes that replace this one. There may be none, or many.
fn rewrite(edit pages: Pages, link: Link, edits: [Edit], edit parent: Draft) {
  node = Node.read(pages, link.block)
  pages.retire(link.block)
  entries = match link.kind {
    :leaf => edited_leaf(node, edits)
    :branch => edited_branch(edit pages, node, edits)
  }

  entries.write(edit pages, link.kind, edit parent)
}

fn edited_leaf(leaf: Node, edits: [Edit]) -> Draft {
  var entries = Draft(), at = 0
  for each in edits {
    while at < leaf.count() and leaf.key(at) <= each.key[..] {
      if leaf.key(at) != each.key { entries.add(leaf.key(at), leaf.value(at)) }
      at += 1
    }

    add_edit(edit entries, each)
  }

  for rest in at..leaf.count() { entries.add(leaf.key(rest), leaf.value(rest)) }
  entries
}

fn edited_branch(edit pages: Pages, branch: Node, edits: [Edit]) -> Draft {
  var entries = Draft(), done = 0
  for at in 0..branch.count() {
    first = done
    is_last = at + 1 == branch.count()
    while done < edits.size and (is_last or edits[done].key[..] < branch.key(at + 1)) { done += 1 }
    if first == done {
      entries.add(branch.key(at), branch.value(at))
    } else {
      rewrite(edit pages, branch.child(at), edits[first..done], edit entries)
    }
  }

  entries
}

fn add_edit(edit entries: Draft, each: Edit) {
  if each.value is some(value) { entries.add(each.key, value) }
}

pub fn Tree.last_key(self, pages: Pages) -> List<u8>? {
  var link = try @root
  loop {
    node = Node.read(pages, link.block)
    if link.kind is :leaf { return copy node.key(node.count() - 1) }
    link = node.child(node.count() - 1)
  }
}

// Returns the blocks of all the tree's nodes. It reads only the branches.
pub fn Tree.blocks(self, pages: Pages) -> List<Block> {
  var blocks = List<Block>(), waiting = List<Link>()
  if @root is some(root) { waiting.push(root) }
  while waiting.pop() is some(link) {
    blocks.push(link.block)
    if link.kind is :branch {
      branch = Node.read(pages, link.block)
      for at in 0..branch.count() { waiting.push(branch.child(at)) }
    }
  }

  blocks
}

pub fn Tree.extents(self, pages: Pages) -> List<Extent> {
  @blocks(pages).map(block => pages.extent_of(block))
}

// Gives up the tree's pages.
pub fn Tree.retire(self, edit pages: Pages) {
  for block in @blocks(pages) { pages.retire(block) }
}

// Reads a tree in the order of its keys. It keeps the nodes above its entry, so seeking to a key
// nearby reads little or nothing.
pub type Cursor {
  pub readonly tree: Tree,
  path: List<Level> = [],
  pub readonly goal: ProofOnly<Goal> = proof_only(:from([])),
}

// Where a cursor was last sent: to a key that it sought, or past the entry that it was at.
pub spec type Goal = from(List<u8>) | past(List<u8>)

pub spec fn Goal.is_reached_by(self, key: [u8]) -> Bool {
  match self {
    :from(sought) => not key.less(sought)
    :past(left) => left.less(key)
  }
}

// A tree's keys and values, as a claim imagines them.
pub type Contents = Map<List<u8>, List<u8>>

// Each cursor of this tree has so far stopped at the first of `contents` that reaches its goal.
//
// That can't be proved, since the nodes come from a file. So it's the condition of the claims about
// code that reads a tree, and tree.tests checks that cursors meet it.
pub spec fn Tree.holds(self, contents: Contents) -> Bool {
  (every Cursor.seek(cursor, _, _) returned _ { cursor.tree != self or cursor.is_right(contents) })
    and every Cursor.advance(cursor, _) returned _ {
      cursor.tree != self or cursor.is_right(contents)
    }
}

pub spec fn Cursor.is_right(self, contents: Contents) -> Bool {
  if @entry() is some((key, value)) {
    contents.get(key) == value
      and @goal.is_reached_by(key)
      and every other, _ in contents { not @goal.is_reached_by(other) or not other.less(key) }
  } else {
    every other, _ in contents { not @goal.is_reached_by(other) }
  }
}

pub spec fn Cursor.entry(self) -> ([u8], [u8])? {
  opaque

  leaf = try @path.last()
  leaf.node.entry(leaf.at)
}

data Level { block: Block, node: Node, at: Size }

// Returns a cursor at the first entry whose key is at least `key`.
pub fn Tree.cursor(self, pages: Pages, key: [u8] = []) -> Cursor {
  var cursor = Cursor { tree: self }
  cursor.seek(pages, key)
  cursor
}

pub fn Cursor.has_entry(self) -> Bool {
  claim result == (@entry() is not none)

  @path.last() is some(leaf) and leaf.at < leaf.node.count()
}

pub fn Cursor.key(self) -> [u8] {
  claim @entry() is some((key, _)) and result == key

  @leaf().node.key(@leaf().at)
}

pub fn Cursor.value(self) -> [u8] {
  claim @entry() is some((_, value)) and result == value

  @leaf().node.value(@leaf().at)
}

fn Cursor.leaf(self) -> read Level { @path[@path.size - 1] }

pub fn Cursor.seek(edit self, pages: Pages, key: [u8]) {
  claim @tree == old @tree and @goal == :from(key)

  @goal = proof_only(:from(key))
  root = @tree.root else return
  @descend(pages, 0, root, key)
  if not @has_entry() { @enter_next_leaf(pages) }
}

// Seeks to `key`, and returns whether the tree has it.
pub fn Cursor.find(edit self, pages: Pages, key: [u8]) -> Bool {
  @seek(pages, key)
  @has_entry() and @key() == key
}

pub fn Cursor.advance(edit self, pages: Pages) {
  claim @tree == old @tree
  claim if (old self).entry() is some((key, _)) { @goal == :past(key) }

  @goal = proof_only(if @entry() is some((key, _)) { :past(key) } else { @goal })
  @path[@path.size - 1].at += 1
  if not @has_entry() { @enter_next_leaf(pages) }
}

fn Cursor.enter_next_leaf(edit self, pages: Pages) {
  depth = @path.find_last_where(level => level.at + 1 < level.node.count()) else return
  @path[depth].at += 1
  @descend(pages, depth + 1, @path[depth].node.child(@path[depth].at), [])
}

fn Cursor.descend(edit self, pages: Pages, depth: Size, link: Link, key: [u8]) {
  claim @tree == old @tree and @goal == old @goal

  if @path.get(depth)?.block != link.block {
    @path.truncate(depth)
    @path.push(Level { block: link.block, node: Node.read(pages, link.block), at: 0 })
  }

  edit level = @path[depth]
  match link.kind {
    :leaf => level.at = level.node.first_from(key)
    :branch => {
      level.at = level.node.child_for(key)
      child = level.node.child(level.at)
      @descend(pages, depth + 1, child, key)
    }
  }
}
