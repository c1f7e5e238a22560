// fewer-forward-references [--book] [RULEBOOK]
//
// Reads a rulebook in Markdown, from standard input if no file is named, and prints a better order
// for its sections, or the rulebook itself in that order.
import cli
import io
import system
import ./markdown
import ./plan { Plan }
import ./report
import ./rewrite
import ./search
import ./survey { Survey }

// Orders a Markdown rulebook's sections so that fewer terms are used before they're defined.
// **Bold** text defines a term, and <!-- pinned --> keeps a section in its place.
data Options {
  rulebook: cli.File?,
  book: Bool,  // print the reordered rulebook, with its reminders, instead of the report
}

Options is cli.Cli { rulebook as "RULEBOOK" }

table Failure       | exit_code: u8 {
  invalid_rulebook  | 1
  unreadable        | 2
  output_lost       | 3
  old_module_failed | 4
}

fn complain(failure: Failure, message: Str) -> u8 {
  io.report(failure.exit_code, "fewer-forward-references: {system.unquoted_line(message)}")
}

spec fn was_given_unusable_rulebook() -> Bool {
  (any io.Reader.read_all returned input { input.utf8() is none })
    or markdown.read failed _
    or any markdown.read returned document {
      document.book.sections.all(section => section.title is none)
    }
}

spec fn was_asked_for_book() -> Bool {
  any cli.read<Options> returned options { options.book }
}

fn main() -> u8 {
  // Unless it's asked for help, exit code 0 means that it printed a checked plan's report, or its
  // book if that was asked for, and nothing else.
  claim if result == 0 and not cli.report called and not was_asked_for_book() {
    any Plan.checked returned checked {
      checked is some(plan) and io.printed() == report.render(plan).bytes
    }
  }

  claim result != 0
    or not was_asked_for_book()
    or any rewrite.render returned text { io.printed() == text.bytes }

  // The book is made from the file that it read, and that plan.
  claim before rewrite.render(text, document, plan) {
    (any io.Reader.read_all returned input { input.utf8() == text })
      and document == markdown.read(text)
      and any Plan.checked returned checked { checked == plan }
  }

  // No part of a book that's refused is printed.
  claim if rewrite.render failed _ { result != 0 and io.printed() == "" }

  // That plan is for the rulebook that it read.
  claim before Plan.checked(surveyed, _) {
    any io.Reader.read_all returned input {
      input.utf8() is some(text) and surveyed.book == markdown.read(text).book
    }
  }

  // Its order is the search's, and so keeps rule 6 too.
  claim before Plan.checked(surveyed, proposed) { proposed == search.propose(surveyed).sections }

  // With good arguments, it gives up only for the reason that its exit code names.
  claim cli.read failed _ or match result {
    0 => true
    1 => was_given_unusable_rulebook() or rewrite.render failed rewrite.Refusal
    2 => io.reader_or_stdin failed _ or io.Reader.read_all failed _
    3 => io.with_stdout failed _
    4 => Survey.of failed _ or Survey.definitions failed _ or Survey.repeats failed _
    else => false
  }

  // The panic below is never reached.
  claim every Plan.checked returned checked { checked is not none }

  options = cli.read<Options>("fewer-forward-references") catch e { return cli.report(e) }
  bytes = io.reader_or_stdin(options.rulebook?.path()).read_all() catch e {
    return complain(:unreadable, "{e}")
  }

  source = bytes.utf8() else return complain(:invalid_rulebook, "the rulebook isn't UTF-8")
  document = markdown.read(source) catch e { return complain(:invalid_rulebook, "{e}") }
  if document.book.sections.all(section => section.title is none) {
    return complain(
      :invalid_rulebook,
      "the rulebook has no headings that begin with # or are underlined",
    )
  }

  survey = Survey.of(document.book) catch e {
    return complain(:old_module_failed, "the old module failed: {e}")
  }

  plan = Plan.checked(survey, search.propose(survey).sections)
    else panic("the search proposes an allowed order that's no worse than the old one")

  output = if options.book {
    rewrite.render(source, document, plan) catch e {
      return match e {
        rewrite.Refusal(refusal) => complain(:invalid_rulebook, refusal.message())
        else => complain(:old_module_failed, "the old module failed: {e}")
      }
    }
  } else {
    report.render(plan)
  }

  io.with_stdout(add => add(output)) catch e {
    return complain(:output_lost, "the output is incomplete: {e}")
  }

  // Without these steps, the proof of what's printed is easily lost to an edit in the rewriting.
  prove io.printed() == output.bytes
  prove not options.book or any rewrite.render returned text { output.bytes == text.bytes }
  0
}
