// Packs a scan, with a few dozen of its rows in memory for each core.
import cli
import cores
import file_changes { Writer }
import ./areas { area_side }
import ./background { Background, usual_widest_patch }
import ./correcting { Corrector }
import ./corrections
import ./exposure { Exposure }
import ./fitting { Fitter }
import ./listing { Lister, are_apart }
import ./model { Model }
import ./pgm { BadScan }
import ./plate { Header }
import ./raster { Side, Span }
import ./rounding { Limits }
import ./scan_file { ScanFile }
import ./sections { SectionWriter }
import ./stars { Polarity, Stamps, Star }
import ./strips { StripRows, context_rows }
import ./survey { Survey }
import ./window { Window }

pub data Options {
  // the error limit on empty sky, in gray levels (default: 1.5 times the grain)
  coarse: u16? = none,
  fine: u16? = none,  // the limit around anything unexplained (default: a quarter of the grain)
  polarity: Polarity? = none,  // negative if the stars are dark (default: found from the scan)
  widest_patch: Side = usual_widest_patch,  // a patch up to N pixels across isn't taken for fog
  strip_rows: StripRows = 128,  // the rows in a strip
} where (fine else 0) <= (coarse else 65535), "--fine can't be above --coarse"

Options is cli.Cli { polarity as "--polarity" }

fn Options.limits(self, grain: F32) -> Limits {
  claim if @coarse is some(limit) { result.coarse == limit }
  claim if @fine is some(limit) { result.fine == limit }

  usual_coarse = u16((1.5 * grain).round().to_int_clamped(1, 65535))
  coarse = @coarse else max(usual_coarse, @fine else 0)
  Limits { coarse, fine: @fine else (min(coarse, usual_coarse) / 6) }
}

// Gives `add` the plate, after each batch of parts.
pub fn pack<E>(scan: ScanFile, options: Options, add: fn([u8]) fails E) {
  claim never uses SectionWriter.write except [Plan.start, PartWriter.write]

  plan = Plan.of(scan, options)
  var writer = plan.start(add)
  for batch in plan.parts.chunks(cores.count()) {
    for part in plan.pack_batch(scan, batch) { writer.write(part, add) }
  }
}

// A file can be written from any core, so here no core waits for the others.
pub fn pack_to_file(scan: ScanFile, options: Options, edit file: Writer) {
  claim never uses SectionWriter.write except [Plan.start, PartWriter.write]

  plan = Plan.of(scan, options)
  writer = plan.start(bytes => file.add(bytes))
  (_, filled) = cores.fold(
    plan.parts,
    :in_order,
    (writer, file.take()),
    strips => plan.pack_part(scan, strips),
    (edit output, take part) => {
      edit out = output.1
      output.0.write(part, bytes => out.add(bytes))
    },
  )
  file = filled
}

// A part is the indexes of some strips that one core packs in a row.
type Plan { header: Header, background: Background, fitter: Fitter, parts: List<Span> }
  // Restoring makes its stamps from the header's shape too.
  claim @fitter.stamps == Stamps.of(@header.shape) and @fitter.stamps.radius == @header.shape.radius
  claim @header.strips().are_cut_into(@parts)
  // What a core holds for a part doesn't grow with the scan's height.
  claim every part in @parts { (part.size() - 1) * @header.strip_rows < 4096 }

fn Plan.of(scan: ScanFile, options: Options) -> Plan {
  Survey { background, polarity, shape } =
    take Survey.of(scan, options.polarity, options.widest_patch)
  grain = background.typical_grain()
  header = Header {
    limits: options.limits(grain),
    polarity,
    strip_rows: options.strip_rows,
    shape,
    fog: background.fog,
  }

  // A part starts by going over some 90 rows of the one before, so it should be long. But its bytes
  // wait in memory until it's finished, and there are many more of those if grain is kept.
  rows = if F32(header.limits.coarse) < grain { 256 } else { 768 }
  strips = ((1 << 20) / scan.frame.width).clamp(rows, 4096).ceil_div(header.strip_rows)
  Plan {
    header,
    background,
    fitter: Fitter.of(shape, background.clumps),
    parts: header.strips().parts(strips, cores.count()),
  }
}

// Reading it back costs next to nothing, and shows that restoring gets the same fog, shape and
// limits.
fn Plan.header_section(self) -> List<u8> {
  claim if succeeds { Header.decode(result) == @header }

  section = @header.encode()
  if Header.decode(section) != @header { panic("the header reads back") }
  section
}

fn Plan.start<E>(self, add: fn([u8]) fails E) -> PartWriter {
  var writer = SectionWriter {}
  add(sections.signature)
  writer.write(@header_section(), add)
  PartWriter { sections: writer }
}

// A part's sections, with the stars that it took the parts above to have listed, and those that the
// next part has to.
data PackedPart {
  sections: List<List<u8>> = [],
  inherited: List<Star> = [],
  passed_on: List<Star> = [],
}

type PartWriter { sections: SectionWriter, passed_on: List<Star> = [] }

// Parts that differed over a star might list it twice, and the lower one's corrections would be for
// another model than is restored. They fit it from the same pixels, so only a bug or a change to
// the scan that kept its size and time can cause that.
fn PartWriter.write<E>(edit self, part: PackedPart, add: fn([u8]) fails E) {
  claim before SectionWriter.write(_, _, _) { part.inherited == old @passed_on }
  claim if succeeds { @passed_on == part.passed_on }

  if part.inherited != @passed_on { fail BadScan.unsteady }
  for contents in part.sections { @sections.write(contents, add) }
  @passed_on = part.passed_on
}

// A batch waits in memory until it's finished, so it has at most a part for each possible core.
fn Plan.pack_batch(self, scan: ScanFile, batch: [Span]) -> List<PackedPart> {
  proved require batch.size <= 256

  cores.map(batch, strips => @pack_part(scan, strips))
}

// The scan passes through a window, with the search for stars at its bottom, and the corrections as
// far above that as a star can make a difference.
fn Plan.pack_part(self, scan: ScanFile, strips: Span) -> PackedPart {
  require scan.frame == @header.frame()
  claim if succeeds { result.sections.size == 2 * strips.size() }
  claim never uses corrections.Encoder.add except [Corrector.settle]

  var corrector = Corrector.new(@header.strips().rows_of(strips), @header, @background)
  var lister = Lister.new(@background, @fitter)
  judged = corrector.judged()
  overlap = listing.overlap(@fitter)
  lead = (@header.shape.radius + overlap).round_up(area_side)
  per_read = scan.rows_per_read(area_side)
  var window = Window.new(
    scan.frame,
    max(judged.start - lead - overlap, 0),
    context_rows + lead + overlap + per_read,
  )

  // The model is drawn from the very stars that are written, as restoring will draw it.
  model = Model { fog: @header.fog, stamps: @fitter.stamps, polarity: @header.polarity }
  var known = List<Star>(), part = PackedPart {}
  prove lead % 8 == 0 and lead >= 8 and overlap >= 0 and per_read >= 8
  for top in judged.start - 2 * lead..judged.end by area_side {
    // No star is known twice, and the limits are the header's.
    invariant lister.has_listed(known, top + lead - overlap, @fitter.core())
      and corrector.limits == @header.limits
    invariant top % 8 == 0
    invariant corrector.is_at(max(top, judged.start), window, model)

    // The window still has the rows that are unsettled.
    invariant window.frame == scan.frame and window.covers(max(top - context_rows, judged.start), 0)

    // The search for smudges has skipped no shelf.
    invariant corrector.has_searched_to(max(top, judged.start), window, @background)
    invariant corrector.strip_rows == @header.strip_rows and part.sections.size % 2 == 0
    invariant corrector.has_written(top, strips.start + part.sections.size / 2, strips.end)

    spec earlier = window
    searched = Span { start: top + lead, end: top + lead + area_side }
    if window.rows.end < searched.end + overlap {
      scan.read_to(searched.start + overlap + per_read, edit window)
      proof correcting.sliding_keeps_the_search(
        corrector,
        max(top, judged.start),
        earlier,
        window,
        @background,
      )
    }

    exposure = Exposure { scan: window, fog: @header.fog, polarity: @header.polarity }
    lister.advance(searched, exposure, @background, @fitter, edit known)
    if top < judged.start {
      prove max(top + 8, judged.start) == judged.start
      continue
    }

    // The shelf's stars are all known by now, and so are those of any strip that it settles.
    prove top + area_side + @header.shape.radius <= searched.end - overlap
    index = strips.start + part.sections.size / 2
    proof correcting.one_more_shelf(corrector, top, index, strips.end)
    if corrector.add_shelf(top, window, model, known, @background) is some(coded) {
      // They go with the corrections of the strip that lists them.
      prove @header.strips().listed_to(index + 1) <= 16 * (searched.end - overlap) - 8
      @add_strip(index, coded, known, edit part)

      spec (before, needed) = (known, @header.strips().needed_from(index + 1))
      @header.strips().forget_passed(index + 1, edit known)

      // What's forgotten has been listed, and reaches no shelf that's still to come.
      prove needed
        <= min(@header.strips().listed_to(index + 1), 16 * (top + 8 - @header.shape.radius) - 8)
      proof listing.forgetting_is_harmless(
        lister,
        before,
        known,
        needed,
        searched.end - overlap,
        @fitter.core(),
      )
    }
  }

  part
}

fn Plan.add_strip(self, index: Size, take coded: List<u8>, known: [Star], edit part: PackedPart) {
  proved require are_apart(known, @fitter.core())
  claim if succeeds { part.sections.size == (old part.sections).size + 2 }
  claim if succeeds {
    plate.decode_stars(
      part.sections[part.sections.size - 2],
      @header.strips().star_rows(index),
      @header.frame().width,
    ) == @header.strips().own_stars(index, known)
  }

  layout = @header.strips()
  if part.sections.is_empty() { part.inherited = layout.inherited_stars(index, known) }
  part.passed_on = layout.inherited_stars(index + 1, known)
  part.sections.push(@star_section(index, layout.own_stars(index, known)))
  part.sections.push(coded)
}

fn Plan.star_section(self, index: Size, own: [Star]) -> List<u8> {
  proved require are_apart(own, @fitter.core())
  proved require every star in own { @header.strips().star_rows(index).has(star.row()) }
  claim if succeeds {
    plate.decode_stars(result, @header.strips().star_rows(index), @header.frame().width) == own
  }

  rows = @header.strips().star_rows(index)
  section = plate.encode_stars(own, rows)
  if plate.decode_stars(section, rows, @header.frame().width) != own {
    panic("the stars read back")
  }

  section
}
