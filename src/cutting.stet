// Cuts many regions out of a plate in one reading.
//
// Their rows arrive side by side, but a new folder takes its files one after another. So each
// picture is put together at its own place in a scratch file, and copied from there at the end.
import file_trees { TreeWriter }
import ./catalog { Entry }
import ./pgm
import ./pipeline { Piece }
import ./plate { Header }
import ./raster { Frame, Span }
import ./regions { Region }
import ./restoring { PlateReader }
import ./scratch { Scratch }

// What remains of the list's entry at `index`. Its pixels go at `place` in the scratch file.
data Excerpt { index: Size, region: Region, place: Span, star_count: Size = 0, limit: u16 = 0 }

// Adds a picture to the folder for each region that's on the plate, and returns the table.
pub fn cut(
  edit reader: PlateReader,
  entries: [Entry],
  scratch: Scratch,
  edit folder: TreeWriter,
) -> Text {
  // No picture is saved before the whole plate is known to be undamaged.
  claim before TreeWriter.add_file(_, _, _, _) { PlateReader.each_piece_near returned _ }

  frame = reader.header.frame()
  var excerpts = lay_out(entries, frame)
  gather(edit reader, edit excerpts, scratch)
  for excerpt in excerpts {
    folder.add_file("{entries[excerpt.index].name}.pgm", fill: add => {
      add(excerpt.region.header_text(frame.white))
      scratch.read_with(excerpt.place.start, excerpt.place.size(), add)
    })
  }

  table_of(entries, excerpts)
}

// The excerpts are in the order of their top rows.
fn lay_out(entries: [Entry], frame: Frame) -> List<Excerpt> {
  var excerpts = List<Excerpt>(), start = 0
  for index, entry in entries {
    region = entry.region.inside(frame) else continue
    end = start + region.rows.size() * region.columns.size() * pgm.pixel_size(frame.white)
    excerpts.push(Excerpt { index, region, place: Span { start, end } })
    start = end
  }

  excerpts.sort_by_int(excerpt => excerpt.region.rows.start)
  excerpts
}

// A piece is shown only to the excerpts that have begun and not ended, however long the list is.
fn gather(edit reader: PlateReader, edit excerpts: [Excerpt], scratch: Scratch) {
  header = reader.header
  var begun = 0, unfinished = List<Size>()
  _ = reader.each_piece_near(excerpts.map(excerpt => excerpt.region.rows), (piece, pixels) => {
    while begun < excerpts.size and excerpts[begun].region.rows.start < piece.rows.end {
      unfinished.push(begun)
      begun += 1
    }

    for at in unfinished { excerpts[at].add(piece, pixels, header, scratch) }
    unfinished.retain(at => excerpts[at].region.rows.end > piece.rows.end)
  })
}

fn Excerpt.add(edit self, piece: Piece, pixels: [u8], header: Header, scratch: Scratch) {
  rows = @region.rows.inside(piece.rows)
  row_size = @region.columns.size() * pgm.pixel_size(header.frame().white)
  scratch.write_at(
    @place.start + (rows.start - @region.rows.start) * row_size,
    @region.crop(header.frame(), piece.rows, pixels),
  )

  @star_count += piece.listed.count(star => @region.has_star(star))
  @limit = max(@limit, header.limits.of_area(piece.areas.are_all_fine(@region.columns, rows)))
}

fn table_of(entries: [Entry], excerpts: [Excerpt]) -> Text {
  var lines = entries.map(entry => "{entry.name},,,,,,\n")
  for excerpt in excerpts {
    lines[excerpt.index] =
      "{entries[excerpt.index].name},{excerpt.region},{excerpt.star_count},{excerpt.limit}\n"
  }

  "{catalog.heading},stars,limit\n" + lines.join("")
}
