// Draws a plate, or a region of it, as a PGM file.
import ./pgm
import ./pipeline { Piece }
import ./raster { Frame, Side }
import ./regions { Region }
import ./restoring { PlateReader }

// The restored scan, or a map that's white where the limit is fine and black where it's coarse.
pub type Picture = scan | map

// The region has to be on the plate. Without one, the picture is of the whole plate, and doesn't
// give its origin.
pub fn Picture.write<E>(self, edit reader: PlateReader, region: Region?, add: fn([u8]) fails E) {
  frame = @frame(reader.header.frame())
  add(region?.header_text(frame.white) else pgm.header_text(frame))
  _ = reader.each_piece_near([region?.rows else frame.rows()], (piece, pixels) => {
    drawn = match self {
      :scan => pixels
      :map => map_of(piece, frame.width)[..]
    }

    if region is some(kept) { add(kept.crop(frame, piece.rows, drawn)) } else { add(drawn) }
  })
}

fn Picture.frame(self, of_plate: Frame) -> Frame {
  match self {
    :scan => of_plate
    :map => Frame { ..of_plate, white: 255 }
  }
}

fn map_of(piece: Piece, width: Side) -> List<u8> {
  var map = List.filled(piece.rows.size() * width, u8(0))
  piece.each_run(width, (y, run) => {
    edit row = map[(y - piece.rows.start) * width..]
    if run.is_fine { row[run.columns.start..run.columns.end].fill(255) }
  })

  map
}
