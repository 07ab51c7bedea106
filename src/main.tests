// These tests run the real main on a simulated machine.
import file_details
import io
import system { FakeDisk }
import server/scenarios {
  CommandResult, main_host, read_file_bytes, run_command, start_command, wait, write_file,
}
import ./build
import ./index { Definition }
import ./site
import ./spoiling
import ./store
import ./testing/machine {
  ada, files_in, once_begun, output_of, refusal, with_files, with_machine, with_registry,
}
import ./testing/under_way { catch_up_file, start_build }
import ./turns

with turns

// How many commits a registry has had.
fn commits_in(folder: Path) -> Int {
  main_host()
    .run_function(() => store.snapshot(site.open_to_read(folder)).pages.next_generation - 1)
}

// How the registry at registry.db gives way to the one at next. It ends up at first.
type Swap = renamed | relinked | moved_away

// Makes next, which is at another stage of the same build, and has other records.
fn Swap.prepare(self) {
  for (name, contents) in files_in("registry.db") else [] { write_file("next/{name}", contents) }
  _ = output_of("-s next apply", "set\t1\taddress=Elm\nput\t9\t{ada}\n")
  if self is :relinked {
    main_host().run_function(() => {
      io.rename("registry.db", "first")
      file_details.make_symlink("first", "registry.db")
    })
  }
}

fn Swap.make(self) {
  main_host().run_function(() => if self is :relinked {
    file_details.make_symlink("next", "link")
    io.rename("link", "registry.db")
  } else {
    io.rename("registry.db", "first")
    if self is :renamed { io.rename("next", "registry.db") }
  })
}

const moved_message = "registry: the registry was moved or replaced\n"

// Each is run after this many of start_build's steps, and makes this many commits.
table Writer | arguments: Str                             | steps: Int | commits: Int {
  update     | "set 1 address=Oak"                        | 1          | 1
  batches    | "apply --batch 1"                          | 1          | 2
  create     | "index create people name"                 | 1          | 1
  scan       | "index build home --step-size 1 --steps 2" | 0          | 2
  switch     | "index build home --step-size 2"           | 4          | 2
  drop       | "index drop home"                          | 1          | 1
}

test "whenever its registry is replaced, a writer spares the newcomer, and begins nothing more"
    with scenarios {
  set_time_limit(120s)
  with_registry(() => {
    (writer, swap) = (each(Writer.all), each(Swap.all))
    start_build(writer.steps)

    // What an unfinished commit left makes the writer cut these files, and open them again.
    for path in ["registry.db/pages", catch_up_file] {
      write_file(path, concat([read_file_bytes(path) else panic("it's there"), "left over"]))
    }

    swap.prepare()
    (newcomer, at_start) = (files_in("next"), commits_in("registry.db"))
    (result, some(at_swap)) = once_begun(writer.arguments, "delete\t1\ndelete\t2\n", () => {
      swap.make()
      commits_in("first")
    }) else return

    expect files_in("registry.db") == if swap is :moved_away { none } else { newcomer }
    expect output_of("-s first verify") == "ok\n"
    at_end = commits_in("first")
    expect at_end <= at_swap + 1
    if result.exit_code != 0 or at_swap < at_start + writer.commits {
      expect (result.exit_code, result.stderr) == (4, moved_message)
    }

    if writer is :batches {
      expect result.stdout == ["", "saved 1\n", "saved 1\nsaved 2\n"][at_end - at_start]
    }
  })
}

test "whenever its registry is replaced, a reader sees only the one that it began on"
    with scenarios {
  set_time_limit(120s)
  with_registry(() => {
    (reader, swap) = (each("get 1", "history 1", "search", "status", "verify"), each(Swap.all))
    start_build(1)
    swap.prepare()
    expected = run_command(reader)
    expect once_begun(reader, "", () => swap.make()).0 == expected
  })
}

test "an apply that's waiting for input stays with the registry that it began on" with scenarios {
  with_registry(() => {
    Swap.renamed.prepare()
    (newcomer, feeder) = (files_in("next"), start_command("apply"))
    wait(1s)
    match each("folder", "removed", "files") {
      "folder" => Swap.renamed.make()
      "removed" => main_host().run_function(() => {
        io.remove_tree("registry.db")
        io.rename("next", "registry.db")
      })
      else => main_host().run_function(
        () => for name in io.list_names("next") { io.rename("next/{name}", "registry.db/{name}") }
      )
    }

    feeder.type_text(each("delete\t1\n", ""))
    feeder.close_input()
    expect feeder.wait_for_exit(1s) == 4
    expect (feeder.stdout(), feeder.stderr()) == ("", moved_message)
    expect files_in("registry.db") == newcomer
  })
}

test "whenever its new folder is replaced, init spares the newcomer" with scenarios {
  with_machine(() => {
    _ = output_of("-s next init")
    _ = output_of("-s next apply", "put\t1\t{ada}\n")
    newcomer = files_in("next")
    (result, some(true)) = once_begun("init", "", () => {
      is_made = files_in("registry.db") is not none
      if is_made { Swap.renamed.make() }
      is_made
    }) else return

    expect files_in("registry.db") == newcomer
    if result.exit_code != 0 {
      expect (result.exit_code, result.stderr) == (4, moved_message)
    }
  })
}

test "a store that ends in /. is written as the ticket's example has it" with scenarios {
  with_machine(() => {
    berg = "1\tAda Berg\tN1\t1980-01-02\t1 Elm St\t2010-05-01\n"
    dahl = "2\tBo Dahl\tN2\t1975-03-04\t2 Oak St\t2012-06-01\n"
    ek = "3\tCy Ek\tN3\t1990-07-08\t1 Elm St\t2015-01-01\n"
    expect output_of("-s town/. init") == ""
    expect output_of("-s town/. apply", "put\t{berg}put\t{dahl}put\t{ek}") == "saved 3\n"
    expect output_of("-s town/. index create gåta address") == ""
    expect output_of("-s town/. set 2 'address=1 Elm St'") == ""
    expect output_of("-s town/. index build gåta --step-size 1") == "index gåta on address: ready\n"
    expect run_command("-s town search 'address=1 Elm St' --explain") == CommandResult {
      stdout: berg + dahl.replace("2 Oak", "1 Elm") + ek,
      stderr: "by index gåta\n",
    }

    expect output_of("-s town/./. index drop gåta") == ""
    expect output_of("-s town status") == "3 records\n"
  })
}

test "each command does the same, however its store is spelled" with scenarios {
  with_machine(() => {
    spelling = each("town/", "town/.", "town/./", "town/./.", "town//.", "./town/.", "/here/town/.")
    commands: List<Text> = [
      "status",
      "delete 1",
      "init",
      "init",
      "apply",
      "index create home address",
      "put 2 Bo N2 2001-01-01 Oak 2020-01-01",
      "set 1 name=Cy",
      "move 1 Ash 2010-01-01",
      "unmove 1 2020-02-29",
      "verify",
      "index build home",
      "search address=Ash --explain",
      "get 1",
      "history 1",
      "delete 2",
      "index drop home",
      "status",
    ]

    for command in commands {
      expect run_command("-s {spelling} {command}", input: "put\t1\t{ada}\n")
        == run_command("-s plain {command}", input: "put\t1\t{ada}\n")
      expect files_in("town") == files_in("plain")
    }
  })
}

// In an argument, this stands for the byte 0xe5, which is å in Latin-1.
const latin_name = "h\u{10fee5}me"

test "an index's name has to be UTF-8" with scenarios {
  with_registry(() => {
    before = files_in("registry.db")
    expect run_command("index create {latin_name} address") == refusal("an argument isn't UTF-8")
    expect files_in("registry.db") == before
  })
}

// These are å in UTF-8, each of its halves, å in Latin-1, U+FFFD, and a real character that's also
// the stand-in for a bad byte.
const name_parts: List<List<u8>> = [
  [0xc3, 0xa5],
  [0xc3],
  [0xa5],
  [0xe5],
  [0xef, 0xbf, 0xbd],
  [0xf4, 0x8f, 0xbb, 0xa5],
]

test "whatever its bytes, an index's name is printed as it was typed, or else refused"
    with scenarios {
  with_registry(() => {
    typed = concat(["h", each(name_parts), each(name_parts)])
    argument = system.decode_file_name(typed)
    created = run_command("index create {argument} address")
    if typed.utf8() is some(name) {
      ready = "index {name} on address: ready\n"
      expect created.exit_code == 0 and output_of("index build {argument}") == ready
      expect output_of("status") == "1 record\n{ready}"
      _ = output_of("index drop {argument}")
    } else {
      expect created == refusal("an argument isn't UTF-8")
    }

    expect output_of("status") == "1 record\n"
  })
}

test "an index that already has a name that isn't UTF-8 can be built and dropped" with scenarios {
  files = with Fs, Disk, FileInfo, FileControl = FakeDisk.new() {
    store.create(site.make(spoiling.folder))
    build.create(site.open(spoiling.folder), Definition { name: latin_name, fields: [:address] })
    spoiling.registry_files()
  }

  with_files(files, () => {
    expect output_of("index build {latin_name}").ends_with(": ready\n")
    expect output_of("index drop {latin_name}") == "" and output_of("status") == "0 records\n"
  })
}
