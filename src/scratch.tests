import system { FakeDisk }

with Fs, Disk, FileInfo, FileControl = FakeDisk.new()

test "a scratch file gives back what was written in any order, and has no name" {
  io.make_folders("above")
  path: Path = if each(true, false) { "above/cuts" } else { "above/cuts/" }
  scratch = Scratch.beside(path)
  scratch.write_at(6, "world")
  scratch.write_at(0, "hello ")
  expect io.list_names("above") == []

  var bytes = List<u8>()
  scratch.read_with(4, 5, chunk => bytes.extend(chunk))
  expect bytes == "o wor".bytes
}

test "a scratch file can be beside a folder that exists, and leaves it alone" {
  Fs.has_flock = each(true, false)
  io.make_folders("above/cuts")
  io.save("above/cuts/old", "old")
  before = io.stat("above/cuts")
  Scratch.beside("above/cuts").write_at(0, "new")
  expect io.list_names("above") == ["cuts"] and io.list_names("above/cuts") == ["old"]
  expect io.stat("above/cuts") == before
}

test "a scratch file needs the folder above its path" {
  expect Scratch.beside("nowhere/cuts") fails io.Error { reason: :missing, .. }
}
