// Packs a scan, with one strip in memory for each core.
import cli
import cores
import ./areas { area_side }
import ./background { Background, usual_widest_patch }
import ./correcting { Corrector }
import ./exposure { Exposure }
import ./fitting { Fitter }
import ./listing
import ./model { Model }
import ./plate { Header }
import ./raster { Side }
import ./rounding { Limits }
import ./scan_file { ScanFile }
import ./sections { SectionWriter }
import ./stars { Polarity, Star }
import ./strips { StripRows, context_rows }
import ./survey { Survey }
import ./window { Window }

pub data Options {
  // the error limit on empty sky, in gray levels (default: 1.5 times the grain)
  coarse: u16? = none,
  fine: u16? = none,  // the limit around anything unexplained (default: a quarter of the grain)
  polarity: Polarity? = none,  // negative if the stars are dark (default: found from the scan)
  widest_patch: Side = usual_widest_patch,  // a patch up to N pixels across isn't taken for fog
  strip_rows: StripRows = 128,  // the rows in a strip
} where (fine else 0) <= (coarse else 65535), "--fine can't be above --coarse"

Options is cli.Cli { polarity as "--polarity" }

fn Options.limits(self, grain: F32) -> Limits {
  claim if @coarse is some(limit) { result.coarse == limit }
  claim if @fine is some(limit) { result.fine == limit }

  usual_coarse = u16((1.5 * grain).round().to_int_clamped(1, 65535))
  coarse = @coarse else max(usual_coarse, @fine else 0)
  Limits { coarse, fine: @fine else (min(coarse, usual_coarse) / 6) }
}

pub fn pack<E>(scan: ScanFile, options: Options, add: fn([u8]) fails E) {
  survey = Survey.of(scan, options.polarity, options.widest_patch)
  header = Header {
    limits: options.limits(survey.background.typical_grain()),
    polarity: survey.polarity,
    strip_rows: options.strip_rows,
    shape: survey.shape,
    fog: survey.background.fog,
  }

  var writer = SectionWriter {}
  add(sections.signature)
  writer.write(header.encode(), add)

  fitter = Fitter.of(header.shape)
  layout = header.strips()
  var known = List<Star>()
  for batch in layout.batches(cores.count()) {
    var drafts =
      cores.map(batch, index => Draft.start(index, scan, header, survey.background, fitter))
    layout.forget_passed(batch[0], edit known)
    for draft in drafts { known.extend(draft.listed.sorted_by(star => star.y)) }

    // The model is drawn from the very stars that are written, as restoring will draw it.
    model = Model { fog: header.fog, stamps: fitter.stamps, polarity: header.polarity }
    drafts.parallel_each((_, edit draft) => {
      var corrector = Corrector.new(layout.rows(draft.index), header)
      judged = corrector.judged()
      for top in judged.start..judged.end by area_side {
        corrector.add_shelf(top, draft.window, model, known, survey.background)
      }

      draft.coded = corrector.coded.pop() else panic("the strip is finished")
    })

    for draft in drafts {
      writer.write(plate.encode_stars(draft.listed, layout.star_rows(draft.index)), add)
      writer.write(draft.coded, add)
    }
  }
}

type Draft { index: Size, window: Window, listed: List<Star>, coded: List<u8> = [] }

// Reads a strip with its margins, and lists its stars.
fn Draft.start(
  index: Size,
  scan: ScanFile,
  header: Header,
  measured: Background,
  fitter: Fitter,
) -> Draft {
  star_rows = header.strips().star_rows(index)
  searched = star_rows.widened(listing.margin(fitter))
  judged = header.strips().rows(index).widened(context_rows)
  window = scan.window(searched.inside(scan.frame.rows()))
  exposure = Exposure { scan: window, fog: header.fog, polarity: header.polarity }
  listed = listing.stars_in(star_rows, exposure, measured, fitter)
  Draft { index, window: scan.window(judged.inside(scan.frame.rows())), listed }
}
