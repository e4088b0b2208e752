// Opens a command's inputs, and refuses an output that would overwrite one of them, or a scan.
import io
import ./restoring { PlateReader }
import ./scan_file { ScanFile }
import ./streams { Stream }

pub data OutputIsInput {}
pub data OutputIsScan {}

pub fn open_scan(scan: Path, output: Path?) -> ScanFile {
  claim if succeeds { is_overwritten(_, output) returned false }

  if is_overwritten(io.stat(scan), output) { fail OutputIsInput {} }
  ScanFile.open(scan)
}

pub fn open_plate(plate: Path?, output: Path?) -> PlateReader {
  claim if succeeds { is_overwritten(_, output) returned false }

  PlateReader.new(open_input(plate, output))
}

pub fn open_input(input: Path?, output: Path?) -> io.Reader {
  claim if succeeds { is_overwritten(_, output) returned false }

  opened = streams.open_file(input)
  found = if opened is some(file) { file.stat() } else { Stream.input.stat_for(input) }
  if is_overwritten(found, output) { fail OutputIsInput {} }
  file = take opened else return io.stdin()
  file.into_reader()
}

// A terminal or a socket can be read and written at once without harm.
fn is_overwritten(input: io.Stat?, output: Path?) -> Bool {
  (some(read_from), some(written_to)) = (input, Stream.output.stat_for(output)) else return false
  read_from.is_same_file(written_to) and read_from.kind is not :char_device | :socket
}

// An output that's the very scan that's being packed is refused as the input.
pub fn check_output_is_no_scan(scan: Path, output: Path?) {
  claim if succeeds { leads_to_a_scan(output) returned false }

  if not leads_to_a_scan(output) { return }
  if is_overwritten(io.stat(scan), output) { fail OutputIsInput {} }
  fail OutputIsScan {}
}

// Reading a pipe or a device could wait, or take what's meant for someone else.
fn leads_to_a_scan(output: Path?) -> Bool {
  found = Stream.output.stat_for(output) else return false
  found.kind is :file
    and found.size > 0
    and scan_file.is_scan(io.open(Stream.output.path_for(output)))
}
