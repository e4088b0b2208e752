// A scan on disk, which is read a band at a time.
import io
import ./pgm { BadScan }
import ./raster { Band, Frame, Span }

pub type ScanFile { file: io.File, pub readonly frame: Frame, header_size: Size }

pub fn ScanFile.open(path: Path) -> ScanFile {
  file = io.open(path)
  header = read_header(file)
  expected_size = header.size + pgm.row_size(header.frame) * header.frame.height
  size = file.size()
  if size < expected_size { fail BadScan.cut_short }
  if size > expected_size { fail BadScan.extra_bytes }
  ScanFile { file, frame: header.frame, header_size: header.size }
}

// Comments can make a header any length, so this reads more until it has the whole of it.
fn read_header(file: io.File) -> pgm.Header {
  var start = List.filled(256, u8(0))
  loop {
    size = file.read_at(0, edit start)
    return pgm.parse_header(start[..size]) catch problem {
      if problem != :cut_short or size < start.size { fail problem }
      start.grow_by(size, 0)
      continue
    }
  }
}

// Small enough that a chunk is still in the processor's cache when it's decoded.
const chunk_pixels = 1 << 16

pub fn ScanFile.band(self, rows: Span) -> Band {
  var band = Band.blank(@frame, rows)
  pixel_size = pgm.pixel_size(@frame.white)
  first_byte = @header_size + rows.start * pgm.row_size(@frame)
  var buffer = List.filled(min(band.pixels.size, chunk_pixels) * pixel_size, u8(0))
  for start in 0..band.pixels.size by chunk_pixels {
    end = min(start + chunk_pixels, band.pixels.size)
    edit bytes = buffer[..(end - start) * pixel_size]
    if @file.read_at(first_byte + start * pixel_size, edit bytes) < bytes.size {
      fail BadScan.cut_short
    }

    pgm.decode(bytes, @frame.white, edit band.pixels[start..end])
  }

  band
}
