// Reads a packed plate from start to end, with one strip in memory for each core.
import cores
import io
import parallel
import ./areas { Areas, Run, area_side }
import ./corrections
import ./model { Model }
import ./plate { Header }
import ./raster { Band, Span }
import ./rounding
import ./sections { BadPlate, SectionReader }
import ./stars { Stamps, Star }

pub type PlateReader { pub readonly header: Header, input: SectionReader }

pub fn PlateReader.new(take source: io.Reader) -> PlateReader {
  var input = SectionReader.new(source)
  header = Header.decode(input.next())
  PlateReader { header, input }
}

type PackedStrip { rows: Span, listed: List<Star>, coded: List<u8> }

fn PlateReader.next_strip(edit self, index: Size) -> PackedStrip {
  layout = @header.strips()
  listed = plate.decode_stars(@input.next(), layout.star_rows(index), @header.frame().width)
  PackedStrip { rows: layout.rows(index), listed, coded: @input.next() }
}

// Visits the stars from top to bottom.
pub fn PlateReader.each_star<E>(edit self, visit: fn(Star) fails E) {
  for index in 0..@header.strips().count() {
    for star in @next_strip(index).listed.sorted_by(star => (star.y, star.x)) { visit(star) }
  }

  _ = @input.finish()
}

pub data Strip { band: Band, areas: Areas, star_count: Size }

// Visits the restored strips from top to bottom, and returns the size of the plate in bytes.
pub fn PlateReader.each_strip<E>(edit self, visit: fn(Strip) fails E) -> Int {
  stamps = Stamps.of(@header.shape)
  layout = @header.strips()
  var known = List<Star>()
  for batch in layout.batches(cores.count()) {
    packed = batch.map(index => @next_strip(index))
    layout.forget_passed(batch[0], edit known)
    for strip in packed { known.extend(strip.listed) }
    known.sort_by_int(star => star.x)
    for strip in parallel.map(packed, strip => restore(strip, @header, stamps, known)) {
      visit(strip)
    }
  }

  @input.finish()
}

fn restore(strip: PackedStrip, header: Header, stamps: Stamps, known: [Star]) -> Strip {
  frame = header.frame()

  // Every area takes at least a bit, so a short strip can't ask for much memory.
  if frame.width.ceil_div(area_side) * strip.rows.size().ceil_div(area_side)
      > 8 * strip.coded.size {
    fail BadPlate.malformed
  }

  var band = Model { fog: header.fog, stamps, polarity: header.polarity }.draw(strip.rows, known)

  var drawn = List.filled(frame.width, u16(0)), runs = List<Run>()
  assigned = corrections.decode(strip.coded, frame.width, strip.rows, (y, shelf, row) => {
    if y % area_side == 0 { runs = areas.runs(shelf, frame.width) }
    edit pixels = band.row(y)
    drawn.copy_from(pixels)
    for run in runs {
      Span { start, end } = run.columns
      limit = header.limits.of_area(run.is_fine)
      rounding.restore(
        drawn[start..end],
        row[start..end],
        limit,
        frame.white,
        edit pixels[start..end],
      )
    }
  }) catch _ {
    fail BadPlate.malformed
  }

  Strip { band, areas: assigned, star_count: strip.listed.size }
}
