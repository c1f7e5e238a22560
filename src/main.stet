// fewer-forward-references [RULEBOOK]
//
// Reads a rulebook in Markdown, from standard input if no file is named, and prints a better order
// for its sections.
import cli
import io
import system
import ./markdown
import ./plan { Plan }
import ./report
import ./search
import ./survey { Survey }

// Orders a Markdown rulebook's sections so that fewer terms are used before they're defined.
// **Bold** text defines a term, and <!-- pinned --> keeps a section in its place.
data Options { rulebook: cli.File? }

Options is cli.Cli { rulebook as "RULEBOOK" }

table Failure       | exit_code: u8 {
  invalid_rulebook  | 1
  unreadable        | 2
  output_lost       | 3
  old_module_failed | 4
}

fn complain(failure: Failure, message: Str) -> u8 {
  io.report(failure.exit_code, "fewer-forward-references: {system.unquoted_line(message)}")
}

spec fn was_given_unusable_rulebook() -> Bool {
  (any io.Reader.read_all returned input { input.utf8() is none })
    or markdown.parse failed _
    or any markdown.parse returned book { book.sections.all(section => section.title is none) }
}

fn main() -> u8 {
  // Unless it's asked for help, exit code 0 means that it printed a checked plan's report, and
  // nothing else.
  claim if result == 0 and not cli.report called {
    any Plan.checked returned checked {
      checked is some(plan) and io.printed() == report.render(plan).bytes
    }
  }

  // That plan is for the rulebook that it read.
  claim before Plan.checked(surveyed, _) {
    any io.Reader.read_all returned input {
      input.utf8() is some(text) and surveyed.book == markdown.parse(text)
    }
  }

  // Its order is the search's, and so keeps rule 6 too.
  claim before Plan.checked(surveyed, proposed) { proposed == search.propose(surveyed).sections }

  // With good arguments, it gives up only for the reason that its exit code names.
  claim cli.read failed _ or match result {
    0 => true
    1 => was_given_unusable_rulebook()
    2 => io.reader_or_stdin failed _ or io.Reader.read_all failed _
    3 => io.with_stdout failed _
    4 => Survey.of failed _
    else => false
  }

  // The panic below is never reached.
  claim every Plan.checked returned checked { checked is not none }

  options = cli.read<Options>("fewer-forward-references") catch e { return cli.report(e) }
  bytes = io.reader_or_stdin(options.rulebook?.path()).read_all() catch e {
    return complain(:unreadable, "{e}")
  }

  source = bytes.utf8() else return complain(:invalid_rulebook, "the rulebook isn't UTF-8")
  book = markdown.parse(source) catch e { return complain(:invalid_rulebook, "{e}") }
  if book.sections.all(section => section.title is none) {
    return complain(
      :invalid_rulebook,
      "the rulebook has no headings that begin with # or are underlined",
    )
  }

  survey = Survey.of(book) catch e {
    return complain(:old_module_failed, "the old module failed: {e}")
  }

  plan = Plan.checked(survey, search.propose(survey).sections)
    else panic("the search proposes an allowed order that's no worse than the old one")

  io.with_stdout(add => add(report.render(plan))) catch e {
    return complain(:output_lost, "the output is incomplete: {e}")
  }

  0
}
