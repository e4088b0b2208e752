// Reads a packed plate from start to end, with one strip in memory for each core.
import cores
import io
import parallel
import ./areas { Areas, area_side }
import ./corrections { Decoder }
import ./developing
import ./model { Model, Sketch }
import ./pgm
import ./plate { Header }
import ./raster { Side, Span }
import ./rounding { Limits }
import ./sections { BadPlate, SectionReader }
import ./stars { Stamps, Star }

pub type PlateReader { pub readonly header: Header, input: SectionReader }

pub fn PlateReader.new(take source: io.Reader) -> PlateReader {
  var input = SectionReader.new(source)
  header = Header.decode(input.next())
  PlateReader { header, input }
}

type PackedStrip { rows: Span, listed: List<Star>, coded: List<u8> }

fn PlateReader.next_strip(edit self, index: Size) -> PackedStrip {
  layout = @header.strips()
  listed = plate.decode_stars(@input.next(), layout.star_rows(index), @header.frame().width)
  PackedStrip { rows: layout.rows(index), listed, coded: @input.next() }
}

// Visits the stars from top to bottom.
pub fn PlateReader.each_star<E>(edit self, visit: fn(Star) fails E) {
  for index in 0..@header.strips().count() {
    for star in @next_strip(index).listed.sorted_by(star => (star.y, star.x)) { visit(star) }
  }

  _ = @input.finish()
}

// The pixels are as a PGM file has them.
pub data Strip { rows: Span, pixels: List<u8>, areas: Areas, star_count: Size }

// Visits the restored strips from top to bottom, and returns the size of the plate in bytes.
pub fn PlateReader.each_strip<E>(edit self, visit: fn(Strip) fails E) -> Int {
  stamps = Stamps.of(@header.shape)
  layout = @header.strips()
  var known = List<Star>()
  for batch in layout.batches(cores.count()) {
    packed = batch.map(index => @next_strip(index))
    layout.forget_passed(batch[0], edit known)
    for strip in packed { known.extend(strip.listed) }
    known.sort_by_int(star => star.y)
    model = Model { fog: @header.fog, stamps, polarity: @header.polarity }
    for strip in parallel.map(packed, strip => restore(strip, model, @header.limits, known)) {
      visit(strip)
    }
  }

  @input.finish()
}

fn restore(strip: PackedStrip, model: Model, limits: Limits, known: [Star]) -> Strip {
  frame = model.fog.frame
  row_size = pgm.row_size(frame)
  var decoder = (copy strip).decoder(frame.width), sketch = Sketch.new()
  var pixels = List.filled(strip.rows.size() * row_size, u8(0))
  var assigned = Areas { top: strip.rows.start, shelves: [] }
  for rows in strip.rows.pieces(area_side) {
    decoder.advance() catch _ { fail BadPlate.malformed }
    model.sketch(rows.start, known, edit sketch)
    edit part = pixels[(rows.start - strip.rows.start) * row_size..][..rows.size() * row_size]
    developing.develop(decoder.shelf, model, limits, edit sketch, edit part)
    assigned.shelves.push(decoder.shelf.are_fine)
  }

  decoder.finish() catch _ { fail BadPlate.malformed }
  Strip { rows: strip.rows, pixels, areas: assigned, star_count: strip.listed.size }
}

fn PackedStrip.decoder(take self, width: Side) -> Decoder {
  // Every area takes at least a bit, so a short strip can't ask for much memory.
  if width.ceil_div(area_side) * @rows.size().ceil_div(area_side) > 8 * @coded.size {
    fail BadPlate.malformed
  }

  Decoder.new(take @coded, width) catch _ { fail BadPlate.malformed }
}
