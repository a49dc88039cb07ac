// leadsheet [FILE] [-o PAGE.png] [-s STAFF_HEIGHT] [-w WIDTH] [-n N]
import cli
import io
import system
import ./notation { NumberEvery }
import ./page { LayoutError, Page, Width }
import ./parse
import ./png
import ./staff { Staff, StaffHeight }

// The only file that's ever written is the page's, and only once what's there has been checked.
claim never uses files except [files.read, io.save_or_print]

claim before io.save_or_print(out, _) {
  if out is some(saved) {
    any check_destination(checked, _) returned _ { checked == saved }
  }
}

// Draws the melody in FILE, or on standard input, as a grayscale PNG that's crisp at small sizes.
data Options {
  file: cli.File?,
  out: cli.File?,                  // where to save the page, in place of standard output
  staff_height: StaffHeight = 25,  // the most pixels that the five lines may take
  width: Width = 600,              // the screen's width in pixels
  number_every: NumberEvery?,      // number bar 1 and every Nth bar after it
}

Options is cli.Cli {
  file as "FILE",
  out as "-o --out",
  staff_height as "-s --staff-height",
  width as "-w --width",
  number_every as "-n --number-every"
}

table Cause | exit_code: u8 {
  melody    | 1
  usage     | 2
  output    | 3
}

data Failure { cause: Cause, message: Text }

fn unsaved(reason: io.Error) -> Failure {
  Failure { cause: :output, message: "couldn't write the page: {reason}" }
}

// `origin` is none if standard input isn't a file.
data Input { bytes: List<u8>, origin: io.Stat? }

fn read_input(file: cli.File?) -> Input {
  if file is some(named) {
    return Input { bytes: io.reader(named.path()).read_all(), origin: io.stat(named.path()) }
  }

  redirected = io.open_stdin() else return Input { bytes: io.read_stdin(), origin: none }
  Input { bytes: redirected.read_all(), origin: redirected.stat() }
}

// A pipe doesn't say which file a melody came from, so a file is also judged by what it holds.
fn check_destination(out: Path, origin: io.Stat?) {
  claim never uses files except [files.read]
  claim every contents: List<u8> {
    if succeeds and io.holds(out.display(), contents) {
      every io.stat(_) returned found {
        if found is some(file) and file.kind == :file and file.size > 0 {
          contents.starts_with(png.signature)
        }
      }
    }
  }

  found = io.stat(out) catch e { fail unsaved(e) }
  existing = found else return
  if origin is some(melody) and existing.is_same_file(melody) {
    fail Failure { cause: :usage, message: "the page would overwrite the melody" }
  }

  if existing.kind != :file or existing.size == 0 { return }
  start = io.open(out).read_exact(0, png.signature.size) catch e { fail unsaved(e) }
  if not (start is some(bytes) and bytes == png.signature) {
    fail Failure {
      cause: :usage,
      message: "won't overwrite \"{out.display()}\", which isn't a PNG",
    }
  }
}

fn run(options: Options) {
  if options.out is none and Terminal.is_terminal(:output) {
    fail Failure { cause: :usage, message: "name a file for the page with --out, or redirect it" }
  }

  input = read_input(options.file) catch e { fail Failure { cause: :usage, message: "{e}" } }
  if options.out is some(out) { check_destination(out.path(), input.origin) }

  // Notes are ASCII, so a comment may be in any encoding.
  sheet = Page(
    parse.parse(input.bytes.utf8_lossy()),
    Staff.fit(options.staff_height),
    options.width,
    options.number_every,
  ) catch e {
    fail Failure { cause: :melody, message: "{e}" }
  }

  io.save_or_print(options.out?.path(), write => sheet.write_png(write)) catch e { fail unsaved(e) }
}

fn main() -> u8 {
  options = cli.read<Options>("leadsheet") catch e { return cli.report(e) }
  run(options) catch failure {
    return io.report(failure.cause.exit_code, "leadsheet: {system.unquoted_line(failure.message)}")
  }

  0
}
