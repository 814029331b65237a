// wrap-strings --functions LISTS [--write] SOURCE...
import cli
import diff
import io
import scan
import system
import ./functions { Functions }
import ./saving { Change }
import ./source { Source }
import ./wrapper { Outcome }

// Wraps the text that a program shows in translation calls, and prints the change as a diff.
data Options {
  sources: SourceFiles,  // all of one program's source files
  functions: cli.File,   // the lists of display and logging functions
  write: Bool,           // change the sources in place of printing a diff
}

Options is cli.Cli {
  sources as "SOURCE", functions as "-f --functions LISTS", write as "-w --write"
}

type SourceFiles = List<cli.File> where it.size > 0

// Each holds the message for the user.
type Failure = bad_input(Text) | write_failed(Text)

fn main() -> u8 {
  claim never uses files except [run]

  options = cli.read<Options>("wrap-strings") catch e { return cli.report(e) }
  outcome = run(options) catch failure {
    return match failure {
      :bad_input(message) => report_error(2, message)
      :write_failed(message) => report_error(3, message)
    }
  }

  left = outcome.report.left
  for line in left { io.print_error(line) }
  verb = if options.write { "wrapped" } else { "to wrap" }
  io.print_error("{outcome.wrapped} {verb}, {left.size} left for a person")
  if left.is_empty() { 0 } else { 1 }
}

fn report_error(exit_code: u8, message: Str) -> u8 {
  io.report(exit_code, "wrap-strings: {system.unquoted_line(message)}")
}

fn run(options: Options) -> Outcome {
  // Only --write changes a file.
  claim never uses files except [files.read, saving.save_all]
  claim if not options.write { saving.save_all never called }

  // Nothing is written until every source has been understood.
  claim before saving.save_all(_, _) { wrapper.wrap_all returned _ }

  lists = read_lists(options.functions)
  files = group_by_file(options.sources) catch e { fail Failure.bad_input("{e}") }
  sources = files.map(names => Source { name: names[0].text(), text: read_text(names[0]) })
  outcome = wrapper.wrap_all(sources, lists) catch e { fail syntax_error(e.name, e.error) }
  {
    if options.write {
      var changes = List<Change>()
      for index, source in sources {
        // Replacing a file parts it from its hard links.
        for name in files[index] {
          changes.push(Change {
            path: name.path(),
            before: source.text,
            after: outcome.texts[index],
          })
        }
      }

      // The notes come first, since no later run can tell that a saved message has a copy.
      saving.save_all(changes, () => print_notes(outcome))
    } else {
      for index, source in sources { print_diff(source, outcome.texts[index]) }
      print_notes(outcome)
    }
  } catch e {
    fail Failure.write_failed("{e}")
  }

  outcome
}

fn read_text(file: cli.File) -> Text {
  io.read_text(file.path()) catch e { fail Failure.bad_input("{e}") }
}

fn read_lists(file: cli.File) -> Functions {
  text = read_text(file)
  functions.parse(text) catch e { fail syntax_error(file.text(), e) }
}

fn syntax_error(name: Str, error: scan.ParseError) -> Failure {
  :bad_input("{name}:{error.line}:{error.column}: {error.message}")
}

// One file may be named twice, or by two names.
fn group_by_file(names: [cli.File]) -> List<List<cli.File>> {
  var files = Map<(Int, Int), List<cli.File>>()
  for name in names {
    stat = io.stat(name.path()) else fail io.error(name.path(), :missing)
    files.get_or_insert((stat.device, stat.inode), []).push(name)
  }

  files.values()
}

fn print_notes(outcome: Outcome) {
  for note in outcome.report.notes { io.print_error(note) }
}

fn print_diff(source: Source, after: Str) {
  if after == source.text { return }
  header = "--- {source.name}\t\n+++ {source.name}\t\n"  // The tab ends a name that has spaces.
  io.write_stdout(concat([header, diff.unified(source.text, after, context: 3)]))
}
