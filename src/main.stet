import cli
import io
import system
import ./notice

// Checks a notice, and lists its sections.
data Options { file: cli.File }

Options is cli.Cli { file as "FILE" }

fn main() -> u8 {
  options = cli.read<Options>("errata") catch e { return cli.report(e) }
  draft = notice.parse(io.read_text(options.file.path())) catch e {
    return match e {
      notice.ParseError(mistake) => io.report(
        2,
        "errata: line {mistake.line_number}: {system.unquoted_line(mistake.problem.message)}",
      )
      io.Error(reason) => io.report(2, "errata: {reason}")
    }
  }

  for heading, _ in draft.sections { Console.print(heading) }
  0
}
