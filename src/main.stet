// The command: reads a job, plans its bridges and prints the result.
import cli
import io
import ./artwork { Settings }
import ./drawing
import ./exact
import ./job { BridgeDirection, InvalidJob, Job }
import ./plan { Plan }
import ./report
import ./svg/encoding

const program = "stencil-bridges"

const exit_unsupported = 1
const exit_bad_input = 2
const exit_lost_output = 3

// Finds the islands that would fall out of a stencil, and ties them back with bridges. JOB is
// SVG artwork or a JSON file, or standard input if it's left out. Exits with 1 if an island is
// unsupported. If a direction is chosen, a bridge runs the other way only as a last resort.
data Options {
  job: cli.FileOrDash?,
  format: Format = :report,            // what to print
  bridge_width: Text?,                 // how wide every bridge is; artwork needs this
  max_bridge_length: Text?,            // for artwork, how long a bridge may be
  large_island_area: Text?,            // for artwork, the load that calls for a second bridge
  bridge_direction: BridgeDirection?,  // for artwork, which way bridges run; any by default
}

type Format = report | json | svg | preview

Options is cli.Cli {
  job as "JOB",
  format as "-f --format",
  bridge_width as "--bridge-width MM",
  max_bridge_length as "--max-bridge-length MM",
  large_island_area as "--large-island-area MM2",
  bridge_direction as "--bridge-direction WAY"
}

fn read_job(source: [u8], options: Options) -> Job {
  Options { bridge_width, max_bridge_length, large_island_area, bridge_direction, .. } = options
  settings = Settings { bridge_width, max_bridge_length, large_island_area, bridge_direction }
  if encoding.is_markup(source) { return artwork.parse(source, settings) }
  if settings.first_given() is some(option) {
    fail InvalidJob { message: "{option}: is only for SVG artwork; set it in the JSON job instead" }
  }

  job.parse(source)
}

fn render(format: Format, given: Job, planned: Plan) -> Text {
  match format {
    :report => report.write(given, planned)
    :json => exact.write(given, planned)
    :svg => drawing.cutting_file(given, planned)
    :preview => drawing.preview(given, planned)
  }
}

fn complain(exit_code: u8, message: Str) -> u8 {
  warn(message)
  exit_code
}

fn warn(message: Str) { io.print_error("{program}: {message}") }

fn main() -> u8 {
  // A script may send the output to the cutter on the strength of the exit code alone.
  claim if result == 0 {
    every Plan.new(_) returned planned { not planned.statuses().has(:unsupported) }
  }

  options = cli.read<Options>(program) catch e { return cli.report(e) }
  source = io.reader_or_stdin(options.job?.path()).read_all() catch e {
    return complain(exit_bad_input, "{e}")
  }

  given = read_job(source, options) catch e { return complain(exit_bad_input, e.message) }
  planned = Plan(given)
  io.with_stdout(add => add(render(options.format, given, planned))) catch e {
    return complain(exit_lost_output, "the output is incomplete: {e}")
  }

  for warning in report.warnings(given, planned) { warn(warning) }
  if planned.statuses().has(:unsupported) { exit_unsupported } else { 0 }
}
