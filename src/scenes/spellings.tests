// Odd spellings of the store's path, and odd bytes in an index's name.
import system { FakeDisk }
import server/scenarios { CommandResult, run_command }
import ../definitions { Definition }
import ../testing/db
import ../testing/machine {
  ada, files_in, output_of, refusal, with_files, with_machine, with_registry,
}
import ../turns

with turns

// In an argument, this stands for the byte 0xe5, which is å in Latin-1.
const latin_name = "h\u{10fee5}me"

// These are å in UTF-8, each of its halves, å in Latin-1, U+FFFD, and a real character that's also
// the stand-in for a bad byte.
const name_parts: List<List<u8>> = [
  [0xc3, 0xa5],
  [0xc3],
  [0xa5],
  [0xe5],
  [0xef, 0xbf, 0xbd],
  [0xf4, 0x8f, 0xbb, 0xa5],
]

test "a store that ends in /. is made, written and indexed as the folder itself" with scenarios {
  with_machine(() => {
    berg = "1\tAda Berg\tN1\t1980-01-02\t1 Elm St\t2010-05-01\n"
    dahl = "2\tBo Dahl\tN2\t1975-03-04\t2 Oak St\t2012-06-01\n"
    ek = "3\tCy Ek\tN3\t1990-07-08\t1 Elm St\t2015-01-01\n"
    expect output_of("-s town/. init") == ""
    expect output_of("-s town/. apply", "put\t{berg}put\t{dahl}put\t{ek}") == "saved 3\n"
    expect output_of("-s town/. index create gåta address") == ""
    expect output_of("-s town/. set 2 'address=1 Elm St'") == ""
    expect output_of("-s town/. index build gåta --step-size 1") == "index gåta on address: ready\n"
    expect run_command("-s town search 'address=1 Elm St' --explain") == CommandResult {
      stdout: berg + dahl.replace("2 Oak", "1 Elm") + ek,
      stderr: "by index gåta\n",
    }

    expect output_of("-s town/./. index drop gåta") == ""
    expect output_of("-s town status") == "3 records\n"
  })
}

test "each command does the same, however its store is spelled" with scenarios {
  with_machine(() => {
    spelling = each("town/", "town/.", "town/./", "town/./.", "town//.", "./town/.", "/here/town/.")
    commands: List<Text> = [
      "status",
      "delete 1",
      "init",
      "init",
      "apply",
      "index create home address",
      "put 2 Bo N2 2001-01-01 Oak 2020-01-01",
      "set 1 name=Cy",
      "move 1 Ash 2010-01-01",
      "unmove 1 2020-02-29",
      "verify",
      "index build home",
      "search address=Ash --explain",
      "get 1",
      "history 1",
      "delete 2",
      "index drop home",
      "status",
    ]

    for command in commands {
      expect run_command("-s {spelling} {command}", input: "put\t1\t{ada}\n")
        == run_command("-s plain {command}", input: "put\t1\t{ada}\n")
      expect files_in("town") == files_in("plain")
    }
  })
}

test "an index's name has to be UTF-8" with scenarios {
  with_registry(() => {
    before = files_in("registry.db")
    expect run_command("index create {latin_name} address") == refusal("an argument isn't UTF-8")
    expect files_in("registry.db") == before
  })
}

test "whatever its bytes, an index's name is printed as it was typed, or else refused"
    with scenarios {
  with_registry(() => {
    typed = concat(["h", each(name_parts), each(name_parts)])
    argument = system.decode_file_name(typed)
    created = run_command("index create {argument} address")
    if typed.utf8() is some(name) {
      ready = "index {name} on address: ready\n"
      expect created.exit_code == 0 and output_of("index build {argument}") == ready
      expect output_of("status") == "1 record\n{ready}"
      _ = output_of("index drop {argument}")
    } else {
      expect created == refusal("an argument isn't UTF-8")
    }

    expect output_of("status") == "1 record\n"
  })
}

test "an index that already has a name that isn't UTF-8 can be built and dropped" with scenarios {
  files = with Fs, Disk, FileInfo, FileControl = FakeDisk.new() {
    db.init()
    db.create_index(Definition { name: latin_name, fields: [:address] })
    db.files()
  }

  with_files(files, () => {
    expect output_of("index build {latin_name}").ends_with(": ready\n")
    expect output_of("index drop {latin_name}") == "" and output_of("status") == "0 records\n"
  })
}
