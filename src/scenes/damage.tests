// Finding damage, saying whose it is, and dropping an index that has it.
import io
import system { FakeDisk }
import server/scenarios {
  CommandResult, check_all_or_nothing, check_concurrent, main_host, read_file_bytes, remove_file,
  run_command, write_file,
}
import ../testing/db
import ../testing/half_built { Point }
import ../testing/machine {
  ada, index_damage, interrupt, output_of, registry_damage, with_files, with_machine, with_registry,
}
import ../testing/spoiling { Owner }
import ../testing/under_way { Concurrent, Milestone, catch_up_name, milestones, start_build }
import ../turns

with turns

// Between them, these read each kind of tree and the catch-up file, wherever the program does.
const damage_finders: List<Text> = [
  "get 5",
  "history 3",
  "search --on 1995-01-01",
  "search --on 1995-01-01 national_id=N5",
  "search",
  "search national_id=N1",
  "search national_id=N9",
  "search 'address=Oak Street, Upper Wensleydale'",
  "index create people name",
  "set 1 name=Bo",
  "index build home --step-size 2 --steps 1",
  "put 10 Cy N10 2000-01-01 Pine 2000-01-01",
  "index build home --step-size 1",
  "set 1 address=Ash national_id=N0",
  "move 5 Gum 2010-01-01",
  "unmove 3 1990-01-01",
  "delete 9",
  "index build home",
]

fn report_for(owner: Owner, page: Int) -> CommandResult {
  detail = "page {page} has the wrong checksum"
  if owner is :records { registry_damage(detail) } else { index_damage(owner.name, detail) }
}

// Damages the root of the owner's first tree, which has to be a branch, and returns its page.
fn spoil_root(owner: Owner) -> Int {
  main_host().run_function(() => {
    [root, _, ..] = owner.blocks() else panic("the root has children")
    spoiling.flip(root)
    root.page
  })
}

// Makes 1,000 records, and an index on them that's ready.
fn make_large_registry() {
  _ = output_of("init")
  _ = output_of("apply", output_of("generate 1000"))
  _ = output_of("index create home address moved_in")
  _ = output_of("index build home")
}

// The addresses are so long that a build's first run has a branch, and that's damaged.
fn start_with_damaged_branch() {
  street = "Elm St".repeat(300)
  _ = output_of("apply", output_of("generate 4").replace(" St", street))
  _ = output_of("index create home address")
  _ = output_of("index build home --steps 1")
  _ = spoil_root(:home)
  expect run_command("verify").exit_code == 4
}

test "a damaged registry is reported, and isn't searched or written to" with scenarios {
  with_registry(() => {
    write_file("registry.db/{each("pages", "state")}", "junk")
    result = run_command(each("search", "verify", "delete 1"))
    expect (result.exit_code, result.stdout) == (4, "")
    expect result.stderr.starts_with("registry: the registry is damaged: ")
  })
}

test "verify finds a file of pages that has lost only free pages" with scenarios {
  with_registry(() => {
    for command in ["create home address", "build home", "drop home"] {
      _ = output_of("index {command}")
    }

    pages = read_file_bytes("registry.db/pages") else panic("there's a file of pages")
    write_file("registry.db/pages", pages[..4096])
    expect output_of("search") == "1\t{ada}\n"
    expect run_command("verify") == registry_damage("the file of pages is cut short")
  })
}

test "verify finds a catch-up file that's changed, cut short or gone, and drop clears it"
    with scenarios {
  with_registry(() => {
    start_build(each(milestones(:half_scanned, :merged)))
    _ = output_of("set 1 address=Oak")
    name = catch_up_name()
    path = "registry.db/{name}"
    saved = read_file_bytes(path) else panic("the build has a catch-up file")
    problem = match each("changed", "cut", "removed") {
      "changed" => {
        write_file(path, saved.replace(" St", " Rd"))
        "has a bad entry at byte 0"
      }
      "cut" => {
        write_file(path, saved[..saved.size - 1])
        "is cut short"
      }
      else => {
        remove_file(path)
        "is missing"
      }
    }

    expect run_command("verify") == index_damage("home", "{name} {problem}")
    _ = output_of("index drop home")
    expect output_of("verify") == "ok\n"
    expect output_of("search address=Oak").starts_with("1\t")
  })
}

test "verify isn't misled by a catch-up file that grows or is removed while it runs"
    with scenarios {
  with_registry(() => {
    start_build(:merged)
    _ = output_of("set 1 address=Oak")
    other = each("index build home", "index drop home", "set 2 address=Oak")
    check_concurrent("verify", other, reads: ["status"])
  })
}

test "a damaged index is named, and damaged records aren't blamed on it" with scenarios {
  with_machine(() => {
    make_large_registry()
    owner = each(Owner.home, :records)
    expected = report_for(owner, spoil_root(owner))
    expect run_command("set 7 'address=1 New St'") == expected
    expect run_command("verify") == expected
  })
}

// This one spells out the file's name, to pin it: it has the number of the commit that created the
// index.
test "a spoiled catch-up file is blamed on its index" with scenarios {
  with_machine(() => {
    rows = [
      "1\tAda Berg\tN1\t1980-01-02\t1 Elm St\t2010-05-01\n",
      "2\tBo Dahl\tN2\t1975-03-04\t2 Oak St\t2012-06-01\n",
      "3\tCy Ek\tN3\t1990-07-08\t1 Elm St\t2015-01-01\n",
    ]

    expect output_of("init") == "" and output_of("index create home address moved_in") == ""
    expect output_of("apply", rows.map(row => "put\t{row}").join("")) == "saved 3\n"
    write_file("registry.db/catch-up-1", "spoiled\n")
    expect run_command("set 2 'address=1 Elm St'")
      == index_damage("home", "registry.db/catch-up-1 is cut short")
    expect run_command("index build home")
      == index_damage("home", "catch-up-1 has a bad entry at byte 0")
    expect run_command("verify") == index_damage("home", "catch-up-1 is cut short")
    expect output_of("index drop home") == ""
    expect output_of("search 'address=1 Elm St'") == rows[0] + rows[2]
  })
}

test "whichever page is damaged, each command that meets it says whose it is" with scenarios {
  set_time_limit(120s)
  (files, report) = with Fs, Disk, FileInfo, FileControl = FakeDisk.new() {
    half_built.make(each(Point.all))
    owner = each(Owner.all)
    block = each(owner.blocks())
    spoiling.flip(block)
    (db.files(), report_for(owner, block.page))
  }

  with_files(files, () => {
    expect run_command("verify") == report
    for command in damage_finders {
      result = run_command(command)
      if result.exit_code is not 0 | 3 {
        expect (result.exit_code, result.stderr) == (4, report.stderr)
      }
    }
  })
}

test "verify reports the records, whatever index is damaged too" with scenarios {
  set_time_limit(120s)
  (files, report) = with Fs, Disk, FileInfo, FileControl = FakeDisk.new() {
    half_built.make(:merging)
    block = each(Owner.records.blocks())
    match each("root", "leaf", "catch-up") {
      "root" => spoiling.flip(Owner.home.blocks()[0])
      "leaf" => spoiling.flip(Owner.who.blocks().last() else panic("it has entries"))
      else => io.rename("{db.folder}/{db.catch_up_name("home")}", "elsewhere")
    }

    spoiling.flip(block)
    (db.files(), report_for(:records, block.page))
  }

  with_files(files, () => expect run_command("verify") == report)
}

test "whatever has happened to a catch-up file, each command that meets it blames its index"
    with scenarios {
  set_time_limit(120s)
  (files, name) = with Fs, Disk, FileInfo, FileControl = FakeDisk.new() {
    half_built.make(each(Point.scanning, :merging, :catching_up))
    file_name = db.catch_up_name("home")
    path: Path = "{db.folder}/{file_name}"
    file = io.open_to_write(path, create: false)
    match each("changed", "cut", "removed") {
      "changed" => file.write_at(file.size() - each(1, 20, 50, 55), "XXXX")
      "cut" => file.resize(each(0, 5, file.size() - 1))
      else => io.remove(path)
    }

    (db.files(), file_name)
  }

  with_files(files, () => {
    for command in ["verify", "index build home", "delete 9"] {
      result = run_command(command)
      if command == "delete 9" and result.exit_code == 0 { continue }  // It only adds to the file.
      detail = result.stderr.cut_text("damaged: ").1?.cut_text(". Run").0 else ""
      expect detail.contains("{name} ") and result == index_damage("home", detail)
    }

    _ = output_of("index drop home")
    expect output_of("verify") == "ok\n"
  })
}

test "wherever the file of pages is cut short, no index is blamed" with scenarios {
  set_time_limit(120s)
  files = with Fs, Disk, FileInfo, FileControl = FakeDisk.new() {
    half_built.make(:ready)
    file = io.open_to_write("{db.folder}/pages")
    file.resize(each(0..file.size() / half_built.page_size) * half_built.page_size + 1)
    db.files()
  }

  with_files(
    files,
    () => for command in damage_finders + ["verify", "index drop home"] {
      result = run_command(command)
      if result.exit_code != 0 {
        expect result.exit_code == 4
          and result.stderr.starts_with("registry: the registry is damaged: ")
        expect result.stderr.contains("is cut short") or result.stderr.contains("ends before")
      }
    },
  )
}

test "whatever fails, a sound index isn't blamed" with scenarios {
  set_time_limit(120s)
  with_registry(() => {
    start_build(each(Milestone.half_scanned, :about_to_switch, :ready))
    command =
      each("set 1 address=Oak", "index build home --steps 1", "search address=Oak", "verify")
    expect not simulate(() => run_command(command)).stderr.contains("damaged")
  })
}

test "an index whose root is damaged can be dropped, and then updates go on" with scenarios {
  with_machine(() => {
    make_large_registry()
    _ = spoil_root(:home)
    expect run_command("set 7 'address=1 New St'").exit_code == 4
    _ = output_of("index drop home")
    _ = output_of("set 7 'address=1 New St'")
    expect output_of("search").lines().size == 1000
    expect output_of("verify") == "ok\n"
  })
}

test "whatever fails, a damaged index is still there or wholly gone" with scenarios {
  with_registry(() => {
    start_with_damaged_branch()
    check_all_or_nothing("index drop home", reads: ["search", "status", "verify"])
  })
}

test "a search that's running isn't disturbed by the drop of a damaged index" with scenarios {
  with_registry(() => {
    start_with_damaged_branch()
    expected = output_of("search")
    (found, _) = interrupt("search", () => {
      _ = output_of("index drop home")
      for seed in 2..=3 {
        _ = output_of("apply", output_of("generate 4 --seed {seed}"))
      }
    })

    expect found.exit_code == 0 and [expected, output_of("search")].has(found.stdout)
  })
}

test "the drop of a damaged index and another writer act as if one ran after the other"
    with scenarios {
  with_registry(() => {
    start_with_damaged_branch()
    other = each(Concurrent.set_address, :create, :drop)
    check_concurrent("index drop home", other.arguments, reads: ["search", "status", "verify"])
  })
}
