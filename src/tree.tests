import io
import random
import system { FakeDisk }
import ./space { Space }

with Fs, Disk, FileInfo, FileControl = FakeDisk.new()

type Entries = List<(List<u8>, List<u8>)>

fn new_pages(page_size: Int) -> Pages {
  Pages { file: io.open_to_write("pages"), page_size, space: Space {}, next_generation: 1 }
}

fn entries_from(tree: Tree, pages: Pages, key: [u8]) -> Entries {
  var entries = Entries(), cursor = tree.cursor(pages, key)
  while cursor.has_entry() {
    entries.push((copy cursor.key(), copy cursor.value()))
    cursor.advance(pages)
  }

  entries
}

// Some keys are empty, some begin with others, and some are longer than a page.
fn random_key(edit rng: random.Rng) -> List<u8> {
  [u8(rng.below(12))].repeat([0, 1, 2, 3, 4, 5, 90][rng.below(7)])
}

test "a tree agrees with a sorted list, and its last version stays readable" (seed: Int) {
  var rng = random.new(seed), pages = new_pages([1, 40, 200][rng.below(3)])
  var tree = Tree {}, model = Entries()
  for generation in 1..=12 {
    (old_tree, old_model) = (tree, copy model)
    keys = Set.of(List.filled_by(rng.below(60), _ => random_key(edit rng))).keys().sorted()
    removals = rng.float()
    edits = keys.map(key => Edit {
      key,
      value: if rng.chance(removals) { none } else { rng.bytes(rng.below(5)) },
    })

    pages.next_generation = generation
    pages.space.reclaim([])
    tree.apply(edit pages, edits)
    model.retain(entry => not keys.has(entry.0))
    for each in edits {
      if each.value is some(value) { model.push((each.key, value)) }
    }

    model.sort()

    expect entries_from(tree, pages, []) == model
    expect entries_from(old_tree, pages, []) == old_model
    var cursor = tree.cursor(pages)
    for _ in 0..5 {
      key = random_key(edit rng)
      expect entries_from(tree, pages, key) == model.filter(entry => entry.0 >= key)
      expect cursor.find(pages, key) == model.any(entry => entry.0 == key)

      // This is what `Tree.holds` supposes, of a cursor that has been anywhere before.
      expected = model.filter(entry => entry.0 >= key)
      for at in 0..=min(rng.below(6), expected.size) {
        if at > 0 { cursor.advance(pages) }
        expect cursor.has_entry() == (at < expected.size)
        if cursor.has_entry() {
          expect (copy cursor.key(), copy cursor.value()) == expected[at]
        }
      }
    }
  }

  tree.retire(edit pages)
  pages.space.reclaim([])
  expect pages.space.free.sum(extent => extent.end - extent.start) == pages.space.page_count
}

test "a tree of long keys stays shallow, and is empty once they're removed" {
  var pages = new_pages(8), tree = Tree {}
  keys = List.filled_by(128, i => [u8(i)].repeat(20))
  for key in each(keys, keys.reversed()) { tree.apply(edit pages, [Edit { key, value: [] }]) }
  expect keys.all(key => tree.cursor(pages, key).path.size <= 8)

  tree.apply(edit pages, keys.map(key => Edit { key, value: none }))
  expect tree == Tree {}
}
