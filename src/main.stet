// leadsheet [FILE] [-o PAGE.png] [-s STAFF_HEIGHT] [-w WIDTH]
import cli
import io
import system
import ./page { LayoutError, Page, Width }
import ./parse
import ./staff { Staff, StaffHeight }

// Draws the melody in FILE, or on standard input, as a grayscale PNG that's crisp at small sizes.
data Options {
  file: cli.File?,
  out: cli.File?,                  // where to save the page, in place of standard output
  staff_height: StaffHeight = 25,  // the most pixels that the five lines may take
  width: Width = 600,              // the screen's width in pixels
}

Options is cli.Cli {
  file as "FILE", out as "-o --out", staff_height as "-s --staff-height", width as "-w --width"
}

table Cause | exit_code: u8 {
  melody    | 1
  usage     | 2
  output    | 3
}

data Failure { cause: Cause, message: Text }

fn check_destination(options: Options) {
  if options.out is none and Terminal.is_terminal(:output) {
    fail Failure { cause: :usage, message: "name a file for the page with --out, or redirect it" }
  }

  if options.file is some(file) and options.out is some(out) {
    is_input = io.is_same_file(file.path(), out.path()) catch e {
      fail Failure { cause: :usage, message: "{e}" }
    }

    if is_input {
      fail Failure { cause: :usage, message: "the page would overwrite the melody" }
    }
  }
}

fn run(options: Options) {
  check_destination(options)
  input = (io.reader_or_stdin(options.file?.path()).read_all()) catch e {
    fail Failure { cause: :usage, message: "{e}" }
  }

  // Notes are ASCII, so a comment may be in any encoding.
  sheet = Page(
    parse.parse(input.utf8_lossy()),
    Staff.fit(options.staff_height),
    options.width,
  ) catch e {
    fail Failure { cause: :melody, message: "{e}" }
  }

  io.save_or_print(options.out?.path(), write => sheet.write_png(write)) catch e {
    fail Failure { cause: :output, message: "couldn't write the page: {e}" }
  }
}

fn main() -> u8 {
  options = cli.read<Options>("leadsheet") catch e { return cli.report(e) }
  run(options) catch failure {
    return io.report(failure.cause.exit_code, "leadsheet: {system.unquoted_line(failure.message)}")
  }

  0
}
