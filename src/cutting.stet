// Cuts many regions out of a plate in one reading.
//
// Their rows arrive side by side, but a new folder takes its files one after another. So each
// picture is put together at its own place in a scratch file, and copied from there at the end.
import file_trees { TreeWriter }
import ./catalog { Entry }
import ./pgm
import ./pipeline { Piece }
import ./plate { Header }
import ./raster { Frame, Span }
import ./regions { Region }
import ./restoring { PlateReader }
import ./scratch { Scratch }

// What remains of the list's entry at `index`. Its pixels go at `place` in the scratch file.
data Cutout { index: Size, region: Region, place: Span, star_count: Size = 0, limit: u16 = 0 }

// Adds a picture to the folder for each region that's on the plate, and returns the table.
pub fn cut(
  edit reader: PlateReader,
  entries: [Entry],
  scratch: Scratch,
  edit folder: TreeWriter,
) -> Text {
  // No picture is saved before the whole plate is known to be undamaged.
  claim before TreeWriter.add_file(_, _, _, _) { PlateReader.each_piece_near returned _ }

  frame = reader.header.frame()
  var cutouts = lay_out(entries, frame)
  gather(edit reader, edit cutouts, scratch)
  for cutout in cutouts {
    folder.add_file("{entries[cutout.index].name}.pgm", fill: add => {
      add(cutout.region.header_text(frame.white))
      scratch.read_with(cutout.place.start, cutout.place.size(), add)
    })
  }

  table_of(entries, cutouts)
}

// The cutouts are in the order of their top rows.
fn lay_out(entries: [Entry], frame: Frame) -> List<Cutout> {
  var cutouts = List<Cutout>(), start = 0
  for index, entry in entries {
    region = entry.region.inside(frame) else continue
    end = start + region.rows.size() * region.columns.size() * pgm.pixel_size(frame.white)
    cutouts.push(Cutout { index, region, place: Span { start, end } })
    start = end
  }

  cutouts.sort_by_int(cutout => cutout.region.rows.start)
  cutouts
}

// A piece is shown only to the cutouts that have begun and not ended, however long the list is.
fn gather(edit reader: PlateReader, edit cutouts: [Cutout], scratch: Scratch) {
  header = reader.header
  var begun = 0, unfinished = List<Size>()
  _ = reader.each_piece_near(cutouts.map(cutout => cutout.region.rows), (piece, pixels) => {
    while begun < cutouts.size and cutouts[begun].region.rows.start < piece.rows.end {
      unfinished.push(begun)
      begun += 1
    }

    for at in unfinished { cutouts[at].add(piece, pixels, header, scratch) }
    unfinished.retain(at => cutouts[at].region.rows.end > piece.rows.end)
  })
}

fn Cutout.add(edit self, piece: Piece, pixels: [u8], header: Header, scratch: Scratch) {
  rows = @region.rows.inside(piece.rows)
  row_size = @region.columns.size() * pgm.pixel_size(header.frame().white)
  scratch.write_at(
    @place.start + (rows.start - @region.rows.start) * row_size,
    @region.crop(header.frame(), piece.rows, pixels),
  )

  @star_count += piece.listed.count(star => @region.has_star(star))
  @limit = max(@limit, header.limits.of_area(piece.areas.are_all_fine(@region.columns, rows)))
}

fn table_of(entries: [Entry], cutouts: [Cutout]) -> Text {
  var lines = entries.map(entry => "{entry.name},,,,,,\n")
  for cutout in cutouts {
    lines[cutout.index] =
      "{entries[cutout.index].name},{cutout.region},{cutout.star_count},{cutout.limit}\n"
  }

  "{catalog.heading},stars,limit\n" + lines.join("")
}
