// A file with no name, for bytes that arrive out of order and are too many to hold in memory.
import file_details
import io
import tasks

pub type Scratch { file: io.File }

// It's on the disk that `path` will be on, since a temporary folder may be small or in memory. The
// limits in package.stet allow nothing beside a path but a save's draft, so it's one of those.
pub fn Scratch.beside(path: Path) -> Scratch {
  // Nothing ever takes the name itself.
  claim Disk.publish never called
  claim if succeeds { Disk.unlink returned :done }

  name = path.name() else fail io.error(path, :invalid)
  folder = match Disk.open_to_change(:path(path)) {
    :ok(opened) => opened
    :failed(reason) => fail io.error(path, reason)
  }

  // A draft that may replace something is refused if a folder has the name.
  draft = match Disk.draft(folder, name.bytes, :nothing, 0o600) {
    :ok(opened) => opened
    :failed(reason) => fail io.error(path, reason)
  }

  if Disk.unlink(draft) is :failed(reason) { fail io.error(path, reason) }
  Scratch { file: io.File.of(draft, path.display()) }
}

// It's the group that anything new gets there, which may be the folder's above.
pub fn Scratch.group(self) -> Int { file_details.metadata_of(@file).group }

// A write isn't a wait, so a long run of them wouldn't notice Ctrl-C by itself.
pub fn Scratch.write_at(self, at: Size, bytes: [u8]) {
  if not tasks.yield_now() { fail @file.error(:canceled) }
  @file.write_at(at, bytes)
}

pub fn Scratch.read_with<E>(self, at: Size, size: Size, visit: fn([u8]) fails E | io.Error) {
  @file.read_with(at, size, visit)
}
