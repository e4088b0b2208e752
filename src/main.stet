import cli
import error
import file_changes
import file_trees
import io
import sockets
import tasks
import ./catalog { BadLine }
import ./cutting
import ./folders { FolderOfOtherGroup, InputInFolder }
import ./packing
import ./pgm { BadScan }
import ./pictures { Picture }
import ./regions { Region }
import ./reports { OtherFrame }
import ./restoring { PlateReader }
import ./safeguards { OutputIsInput, OutputIsScan, open_input, open_plate, open_scan }
import ./scratch { Scratch }
import ./sections { BadPlate, SectionReader }

// Packs scans of sky photographs as fog, stars and corrections. Scans are binary PGM files. A
// plate, a list or an output may be -, for standard input or output.
type Command =
  | pack(scan: cli.File, plate: cli.FileOrDash, packing.Options)  // pack a scan
  | restore(plate: cli.FileOrDash, output: cli.FileOrDash, Selection)  // restore the scan
  | stars(plate: cli.FileOrDash, Selection)  // list the stars as CSV
  | map(plate: cli.FileOrDash, output: cli.FileOrDash, Selection)  // draw the fine areas in white
  // cut out each region of a CSV list, whose heading is name,left,top,width,height
  | cut(plate: cli.FileOrDash, list: cli.FileOrDash, folder: cli.File, CutOptions)
  | info(plate: cli.FileOrDash)                    // describe a plate
  | verify(scan: cli.File, plate: cli.FileOrDash)  // check every pixel against its limit

Command is cli.Cli

data Selection {
  region: Region? = none,  // just these pixels, from 0,0 at the top left (default: the whole plate)
}

Selection is cli.Cli { region as "--region LEFT,TOP,WIDTH,HEIGHT" }

data CutOptions {
  replace: Bool,  // if the folder exists, take its place, and delete it with everything in it
}

CutOptions is cli.Cli

data BothFromStdin {}
data OutsideLimits {}
data OutsidePlate {}
data PipeClosed {}

// A file or a folder is changed only by saving it whole, which leaves the old one if anything
// fails. A scratch file has no name.
claim never uses files except [
  files.read,
  file_changes.save_by_writer,
  file_changes.Writer.add,
  file_trees.save_tree_with,
  file_trees.TreeWriter.add_file,
  file_trees.TreeWriter.add_folder,
  io.save_or_print,
  Scratch.beside,
  Scratch.write_at,
]

fn main() -> u8 {
  command = cli.read<Command>("starplate") catch e { return cli.report(e) }
  if not command.saves_a_file() { return run_and_report(command) }

  // A save that's canceled removes its temporary file, which one that's killed can't.
  // Removing a file for each object of a large catalog may take a minute.
  grace = if command is :cut(_, _, _, _) { forever } else { 5s }
  (code, received) = sockets.until_signal([:int, :term, :hup], grace, () => run_and_report(command))
  if received is some(signal) { Signals.exit_with_signal(signal) }
  code
}

// A pipe or a device has no temporary file, and waiting for one can't be canceled.
fn Command.saves_a_file(self) -> Bool {
  output = match self {
    :pack(_, target, _) | :restore(_, target, _) | :map(_, target, _) => target.path()
    :cut(_, _, _, _) => return true
    :stars(_, _) | :info(_) | :verify(_, _) => none
  }

  path = output else return false
  found = io.stat(path) catch _ { return false }  // The command will report that.
  (found?.kind else :file) is :file
}

fn run_and_report(command: Command) -> u8 {
  run(command) catch failure {
    if tasks.is_canceled() { return 2 }  // The signal says why.
    return match failure {
      BadScan(problem) => io.report(1, "starplate: can't use the scan: {problem.message}")
      BadPlate(problem) => io.report(1, "starplate: can't use the plate: {problem.message}")
      BadLine(bad) =>
        io.report(2, "starplate: line {bad.number} of the list: {bad.problem.message}")
      BothFromStdin(_) => io.report(2, "starplate: the plate and the list can't both be -")
      FolderOfOtherGroup(_) =>
        io.report(2, "starplate: the folder's group has its own access, which replacing would lose")
      InputInFolder(_) => io.report(2, "starplate: replacing the folder would delete the input")
      OtherFrame(_) => io.report(1, "starplate: the plate has another size or white level")
      OutsideLimits(_) => io.report(1, "starplate: the plate doesn't match the scan")
      OutsidePlate(_) => io.report(2, "starplate: the region is outside the plate")
      OutputIsInput(_) => io.report(2, "starplate: the output would overwrite the input")
      OutputIsScan(_) => io.report(2, "starplate: the output would overwrite a scan")
      PipeClosed(_) => {
        Signals.exit_with_signal(:pipe)  // That's how it ends any other command.
        2
      }
      io.Error(e) => io.report(2, "starplate: {e}")
      error.Error(e) => io.report(2, "starplate: {e}")
    }
  }

  0
}

fn run(command: Command) {
  match command {
    :pack(scan, plate, options) => pack(scan.path(), plate.path(), options)
    :restore(plate, output, Selection { region: none }) => restore(plate.path(), output.path())
    :restore(plate, output, selection) => draw(:scan, plate.path(), output.path(), selection.region)
    :stars(plate, selection) => list_stars(plate.path(), selection.region)
    :map(plate, output, selection) => draw(:map, plate.path(), output.path(), selection.region)
    :cut(plate, list, folder, options) =>
      cut(plate.path(), list.path(), folder.path(), options.replace)
    :info(plate) => describe(plate.path())
    :verify(scan, plate) => verify(scan.path(), plate.path())
  }
}

// The runtime exits with 101 if output is lost unnoticed, or as soon as 64 MB of it is. So this
// looks after each block. Unlike `io.write_stdout`, it can work beside other cores.
fn print(bytes: [u8]) {
  for block in bytes.chunks(1 << 20) {
    Stdout.write(block)
    if Stdout.flush() is :failed(reason) { fail io.Error { path: "standard output", reason } }
  }
}

fn pack(scan: Path, plate: Path?, options: packing.Options) {
  claim before file_changes.save_by_writer(path, _, _) {
    open_scan(scan, some(path)) returned _ and safeguards.leads_to_a_scan(some(path)) returned false
  }

  claim before io.save_or_print(target, _) {
    open_scan(scan, target) returned _ and safeguards.leads_to_a_scan(target) returned false
  }

  safeguards.check_output_is_no_scan(scan, plate)
  opened = open_scan(scan, plate)
  if plate is some(path) and is_plain_file(path) {
    return file_changes.save_by_writer(
      path,
      writer => packing.pack_to_file(opened, options, edit writer),
    )
  }

  io.save_or_print(plate, add => packing.pack(opened, options, add))
}

// Only a plain file has a writer that can work beside other cores. Anything else, such as a link, a
// named pipe or a name that can't be looked up, is left to `save_or_print`.
fn is_plain_file(path: Path) -> Bool {
  found = io.stat_no_follow(path) catch _ { return false }
  (found?.kind else :file) is :file
}

// Restores a whole scan. It's faster than `draw` on standard output or a plain file, where one
// piece can be written while the next is made.
fn restore(plate: Path?, output: Path?) {
  claim before file_changes.save_by_writer(path, _, _) { open_plate(plate, some(path)) returned _ }
  claim before io.save_or_print(target, _) { open_plate(plate, target) returned _ }
  claim before PlateReader.write_scan(_, _) { open_plate(plate, output) returned _ }
  claim if succeeds { SectionReader.finish returned _ }

  var reader = open_plate(plate, output)
  if output is none { return reader.write_scan(bytes => print(bytes)) }
  if output is some(path) and is_plain_file(path) {
    return file_changes.save_by_writer(
      path,
      writer => reader.write_scan(bytes => writer.add(bytes)),
    )
  }

  io.save_or_print(output, add => Picture.scan.write(edit reader, none, add))
}

fn draw(picture: Picture, plate: Path?, output: Path?, asked: Region?) {
  claim before io.save_or_print(target, _) { open_plate(plate, target) returned _ }

  var reader = open_plate(plate, output)
  region = if asked is some(wanted) { some(what_remains(wanted, edit reader)) } else { none }
  io.save_or_print(output, add => picture.write(edit reader, region, add))
}

fn list_stars(plate: Path?, asked: Region?) {
  claim before io.with_stdout(_) { open_plate(plate, none) returned _ }

  var reader = open_plate(plate, none)
  region = what_remains(asked else Region.whole(reader.header.frame()), edit reader)
  io.with_stdout(add => reports.write_stars(edit reader, region, add))
}

// If nothing remains, the plate is still read through, so that damage is what's reported.
fn what_remains(asked: Region, edit reader: PlateReader) -> Region {
  asked.inside(reader.header.frame()) else {
    reader.each_star(_ => {})
    fail OutsidePlate {}
  }
}

fn cut(plate: Path?, list: Path?, folder: Path, may_replace: Bool) {
  claim before file_trees.save_tree_with(_, _, _) {
    open_input(list, none) returned _ and open_plate(plate, none) returned _
  }

  // No folder is deleted unasked, or with an input in it.
  claim before file_trees.save_tree_with(target, given, _) {
    if given.replace_target {
      may_replace
        and folders.holds_input(target, plate) returned false
        and folders.holds_input(target, list) returned false
    }
  }

  // The save is the last thing that can fail.
  claim succeeds == (file_trees.save_tree_with returned _)

  if plate is none and list is none { fail BothFromStdin {} }
  folders.check_target(folder, may_replace, plate, list)

  entries = catalog.parse(open_input(list, none).read_all())
  var reader = open_plate(plate, none)
  folders.save(folder, may_replace, tree => {
    summary = cutting.cut(edit reader, entries, Scratch.beside(folder), edit tree)

    // This comes before the folder appears, so nothing changes if it fails. Unlike `print`, it
    // notices Ctrl-C while nobody is reading.
    io.write_stdout(summary) catch io.Error { reason: :closed, .. } { fail PipeClosed {} }
  })
}

fn describe(plate: Path?) {
  claim before print(_) { open_plate(plate, none) returned _ }

  print("{reports.describe(open_plate(plate, none))}\n")
}

fn verify(scan: Path, plate: Path?) {
  claim before print(_) {
    open_scan(scan, none) returned _ and open_plate(plate, none) returned _
  }

  comparison = reports.compare(open_scan(scan, none), open_plate(plate, none))
  print("{comparison.text()}\n")
  if not comparison.is_within_limits() { fail OutsideLimits {} }
}
