import system { FakeDisk }
import server/scenarios {
  CommandResult, check_all_or_nothing, check_concurrent, main_host, read_file_bytes, run_command,
  write_file,
}
import ./catalog
import ./machines {
  files_left, is_folder, list_heading, names_left, refusal, small_scan, table_heading,
  with_lettered_plate, with_list,
}
import ./main { pack_directly, replace_directly }

fn with_old_folder(scene: fn()) {
  with_list(() => {
    for name in ["a.pgm", "away.pgm", "b.pgm/stale", ".hidden"] { write_file("cuts/{name}", name) }
    scene()
  })
}

fn with_folder_of(group: Int, mode: Int, scene: fn()) {
  with_old_folder(() => {
    file_details.set_metadata(io.Folder.open_to_edit("cuts"), mode: mode, group: group) catch _ {
      panic("the user owns the folder")
    }

    scene()
  })
}

// Finding a new folder's group takes a scratch file. The fake disk lists a deleted file, under a
// name that begins with NUL, until its folder is next synced.
fn undeleted_files() -> Map<Text, List<u8>> {
  var files = files_left()
  files.retain((name, _) => not name.starts_with("\0"))
  files
}

const group_refusal =
  refusal(2, "the folder's group has its own access, which replacing would lose")

test "whatever fails, the folder is complete or isn't there" with scenarios {
  with_list(() => check_all_or_nothing("cut plate list cuts"))
}

test "of two cuts into one folder at once, one makes all of it" with scenarios {
  with_list(() => check_concurrent("cut plate list cuts", "cut plate other cuts"))
}

test "a replaced folder has just the new pictures" with scenarios {
  with_lettered_plate(() => {
    write_file("list", "{list_heading}M_31,20,36,8,8\nold,96,0,4,4\ncorner,-4,60,24,30\n")
    write_file("broken", "STARPLT1 and then nothing of use")
    write_file("cuts/old.pgm", "P5\n# origin 0 0\n4 2\n255\nAAAAAAAA")
    write_file("cuts/M_31.pgm", "not a picture\n")
    write_file("cuts/previews/old.txt", "stale\n")

    failed = run_command("cut broken list cuts --replace")
    expect failed.exit_code == 1 and failed.stdout == ""
    expect run_command("pack cuts/old.pgm kept") == CommandResult {}

    expect run_command("cut plate list cuts --replace") == CommandResult {
      stdout: "{table_heading}M_31,20,36,8,8,1,0\nold,,,,,,\ncorner,0,60,20,20,1,0\n",
    }

    expect names_left()
      == ["broken", "cuts/M_31.pgm", "cuts/corner.pgm", "kept", "list", "plate", "scan"]
    expect run_command("pack cuts/old.pgm gone")
      == refusal(2, "\"cuts/old.pgm\": no such file or folder")
    expect run_command("pack cuts/M_31.pgm new") == CommandResult {}
  })
}

test "replacing gives just what a new folder gets, even if that's nothing" with scenarios {
  list = list_heading + each("", "away,0,80,4,4\n", "b,4,1,30,9\naway,50,0,1,1\na,0,0,9,3\n")
  var outcome = CommandResult {}, files = Map<Text, List<u8>>()
  with_list(() => {
    outcome = run_command("cut plate - cuts", input: list)
    files = files_left()
  })

  expect outcome.exit_code == 0
  with_list(() => {
    expect run_command("cut plate - cuts --replace", input: list) == outcome
    expect files_left() == files and is_folder("cuts")
  })

  can_swap = each(true, false)
  with_old_folder(() => {
    main_host().edit_disk(disk => { disk.supports_swaps = can_swap })
    expect run_command("cut plate - cuts --replace", input: list) == outcome
    expect files_left() == files and is_folder("cuts")
  })
}

test "only a folder is replaced, and only if cut is asked to" with scenarios {
  with_old_folder(() => {
    write_file("notes.txt", "Plates to scan next\n")
    files = files_left()
    expect run_command("cut plate list notes.txt --replace")
      == refusal(2, "\"notes.txt\": it already exists")
    expect run_command("cut plate list cuts") == refusal(2, "\"cuts\": it already exists")
    for command in [
      "pack scan out", "restore plate out", "map plate out", "stars plate", "info plate",
      "verify scan plate",
    ] {
      outcome = run_command("{command} --replace")
      expect outcome.exit_code == 2 and outcome.stderr.contains("--replace")
    }

    expect files_left() == files
  })
}

test "a folder that holds the plate or the list isn't replaced" with scenarios {
  with_old_folder(() => {
    write_file("cuts/deep/plate", read_file_bytes("plate") else [])
    write_file("cuts/list", list_heading)
    files = files_left()
    for inputs in ["cuts/deep/plate list", "plate cuts/list"] {
      expect run_command("cut {inputs} cuts --replace")
        == refusal(2, "replacing the folder would delete the input")
    }

    expect files_left() == files
  })
}

test "a folder that's shared with a group is refused, and the group is the reason" with scenarios {
  with_folder_of(50, 0o750, () => {
    files = files_left()
    expect run_command("cut plate list cuts --replace") == group_refusal
    expect undeleted_files() == files
  })
}

test "a folder of any mode is replaced, unless that would change what its group may do"
    with scenarios {
  (group, for_group, for_others) = (each(0, 50), each(0, 1, 5, 7), each(0, 1, 5))
  with_folder_of(group, 0o700 + 8 * for_group + for_others, () => {
    files = files_left()
    outcome = run_command("cut plate list cuts --replace")
    if group == 0 or for_group == for_others {
      expect outcome.exit_code == 0 and read_file_bytes("cuts/.hidden") is none
    } else {
      expect outcome == group_refusal and undeleted_files() == files
    }
  })
}

test "the group isn't blamed for another user's folder, or one that can't be changed"
    with scenarios {
  with_folder_of(50, 0o750, () => {
    (folder, mode, user): (Path, Int, Int) = if each(true, false) {
      ("cuts", 0o750, 1000)
    } else {
      (".", 0o555, 0)
    }

    file_details.set_metadata(io.Folder.open_to_edit(folder), mode: mode, user: user) catch _ {
      panic("root may give a folder away")
    }

    outcome = run_command("cut plate list cuts --replace")
    expect outcome.exit_code == 2 and not outcome.stderr.contains("group")
  })
}

test "a folder with another disk mounted in it isn't replaced" with scenarios {
  with_old_folder(() => {
    write_file("cuts/mounted/file", "on another disk")
    main_host().edit_disk(disk => disk.mount("cuts/mounted"))
    files = files_left()
    outcome = run_command("cut plate list cuts --replace")
    expect outcome.exit_code == 2 and outcome.stderr.contains("different disks")
    expect files_left() == files
  })
}

test "a bad list, a damaged plate or a full disk leaves the old folder" with scenarios {
  with_old_folder(() => {
    whole = read_file_bytes("plate") else []
    files = files_left()
    expect run_command("cut plate - cuts --replace", input: "{list_heading}../up,0,0,4,4\n")
      == refusal(2, "line 2 of the list: {catalog.Problem.bad_name.message}")
    expect run_command("cut - list cuts --replace", input: whole[..whole.size - 1]).exit_code == 1

    room = each(0, 100, 400)
    main_host().edit_disk(disk => { disk.free_bytes = room })
    outcome = run_command("cut plate list cuts --replace")
    expect outcome.exit_code == 2 and outcome.stderr.ends_with("the disk is full\n")
    expect files_left() == files
  })
}

test "whatever fails, a replaced folder is the old one or the new one" with scenarios {
  with_old_folder(() => check_all_or_nothing("cut plate list cuts --replace"))
}

test "of two cuts that replace one folder at once, one gives way or comes after the other"
    with scenarios {
  with_old_folder(() => {
    check_concurrent("cut plate list cuts --replace", "cut plate other cuts --replace", busy: [
      "busy",
    ])
  })
}

test "what can't be deleted stays hidden beside the folder, until a later cut can delete it"
    with Fs, Disk, FileInfo, FileControl = FakeDisk.new(),
      Process = unix.FakeProcess.new(),
      Stdin = system.FakeStdin.new([]),
      Stdout = system.FakeStdout.new() {
  io.save("scan", small_scan())
  pack_directly("scan", "plate")
  io.save("list", "{list_heading}a,0,0,9,3\n")
  io.make_folders("cuts/read_only")
  for name in ["before", "stale"] { io.save("cuts/{name}", "old") }
  io.save("cuts/read_only/stuck", "old")
  read_only = io.Folder.open_to_edit("cuts/read_only")
  file_details.set_metadata(read_only, mode: 0o555)

  expected: List<Text> = ["cuts/a.pgm", "list", "plate", "scan"]
  for _ in 0..2 {
    replace_directly("plate", "list", "cuts")
    names = Fs.files.keys().sorted()
    expect names[0].starts_with(".partial-tree-of-cuts/") and names[0].ends_with("/stuck")
    expect names[1..] == expected
  }

  file_details.set_metadata(read_only, mode: 0o755)
  replace_directly("plate", "list", "cuts")
  expect Fs.files.keys().sorted() == expected
}
