// A scan on disk, which is read a few rows at a time.
import io
import ./pgm { BadScan }
import ./raster { Frame, Span }
import ./window { Window }

pub type ScanFile {
  file: io.File,
  when_opened: io.Stat,
  pub readonly frame: Frame,
  header_size: Size,
}

pub fn ScanFile.open(path: Path) -> ScanFile {
  file = io.open(path)
  when_opened = file.stat()
  header = read_header(file)
  expected_size = header.size + pgm.row_size(header.frame) * header.frame.height
  if when_opened.size < expected_size { fail BadScan.cut_short }
  if when_opened.size > expected_size { fail BadScan.extra_bytes }
  ScanFile { file, when_opened, frame: header.frame, header_size: header.size }
}

// Comments can make a header any length, so this reads more until it has the whole of it.
fn read_header(file: io.File) -> pgm.Header {
  var start = List.filled(256, u8(0))
  loop {
    size = file.read_at(0, edit start)
    return pgm.parse_header(start[..size]) catch problem {
      if problem != :cut_short or size < start.size { fail problem }
      start.grow_by(size, 0)
      continue
    }
  }
}

const white_space = ascii_set(" \t\n\u{b}\u{c}\r")

// Whether a file begins as a scan does, however damaged the rest is. In a sound header, a comment
// may come before the first white space.
pub fn is_scan(file: io.File) -> Bool {
  start = file.read_exact(0, 3) else return false
  if start.starts_with("P5") and white_space.has(start[2]) { return true }
  _ = read_header(file) catch BadScan(_) { return false }
  true
}

// Slides a window down until it has the rows above `end`.
pub fn ScanFile.read_to(self, end: Int, edit window: Window) {
  claim if succeeds {
    window.follows(old window)
      and window.rows.end == max(old window.rows.end, min(end, window.frame.height))
  }

  window.slide_to(end, (rows, edit bytes) => {
    row_size = pgm.row_size(@frame)
    edit stored = bytes[bytes.size - rows.size() * row_size..]
    if @file.read_at(@header_size + rows.start * row_size, edit stored) < stored.size {
      fail BadScan.cut_short
    }

    @check_unchanged()
    pgm.widen(@frame.white, edit bytes)
  })
}

// Each row is read several times, and rows from before and after a change would make a picture that
// never existed.
fn ScanFile.check_unchanged(self) {
  now = @file.stat()
  if (now.size, now.modified) != (@when_opened.size, @when_opened.modified) { fail BadScan.changed }
}

// How many rows to read at a time: a multiple of `unit` that's worth a call to the system, and
// stays in the processor's cache.
pub fn ScanFile.rows_per_read(self, unit: Size) -> Size {
  claim result >= unit

  ((1 << 15).ceil_div(@frame.width)).round_up(unit)
}

pub fn ScanFile.window(self, rows: Span) -> Window {
  var window = Window.new(@frame, rows.start, rows.size())
  @read_to(rows.end, edit window)
  window
}
