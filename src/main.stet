// helpcards TABLE DECK
import cli
import io
import system
import tasks
import ./deck
import ./deck_file
import ./fault_table
import ./models { Model }
import ./printing
import ./rehearsal
import ./report
import ./ways { list_ways, models_of }

// Turns a table of hearing aid faults into a deck of yes-or-no cards, and prints the path that each
// fault takes through it.
data Options {
  table: cli.File,  // the checks, models and faults, in JSON
  deck: cli.File,   // where to save the cards
}

Options is cli.Cli { table as "TABLE", deck as "DECK" }

// All that's ever saved is a deck that keeps the rules, for the models that the file TABLE lists.
// It goes to DECK, and only if that's another file.
claim before io.save(to, saved) {
  any cli.read<Options>(_, _, _, _, _) returned options {
    to == options.deck.path()
      and io.is_same_file(options.table.path(), to) returned false
      and any io.read(from, _) returned source {
        from == options.table.path() and any fault_table.read(_) returned models {
          fault_table.describes(source, models)
            and is_deck_for(models, saved)
            and was_walked(models, saved)
        }
      }
  }
}

// Rules 1 to 6 and 10, for every caller.
spec fn is_deck_for(models: [Model], text: [u8]) -> Bool {
  any deck.for_models(_) returned cards {
    cards.serves_all(models)
      and cards.never_misleads(models)
      and cards.questions_sound_different(models)
      and cards.endings_sound_different(models)
      and printing.prints(text, cards)
  }
}

// Rule 7.
spec fn was_walked(models: [Model], text: [u8]) -> Bool {
  any rehearsal.walk_every_way(walked, walked_for) returned _ {
    walked.bytes == text and identical(models_of(walked_for), models)
  }
}

// Rule 8.
claim before io.save(to, _) { last deck_file.is_replaceable(to) returned true }

claim never uses files except [files.read, io.save]

type Failure = bad_table(Text) | bad_file(Text) | bad_deck(Text)

fn run(options: Options) {
  models = read_table(options)
  all_ways = list_ways(models)
  cards = printing.deck_text(deck.for_models(all_ways))
  rehearsals = rehearsal.walk_every_way(cards, all_ways) catch rehearsal.Problem(e) {
    fail Failure.bad_deck(e.message())
  }

  // Making the cards can take a while, and another file may have been put there since.
  require_replaceable(options)
  io.save(options.deck.path(), cards) catch e { fail Failure.bad_file("{e}") }
  io.with_stdout(add => add(report.text(rehearsals))) catch e {
    fail Failure.bad_file("the deck was saved, but the report is incomplete: {e}")
  }
}

fn read_table(options: Options) -> List<Model> {
  path = options.table.path()
  source = io.read(path) catch e { fail Failure.bad_file("{e}") }
  is_same = io.is_same_file(path, options.deck.path()) catch e { fail Failure.bad_file("{e}") }
  if is_same { fail Failure.bad_file("the deck would overwrite the table") }
  require_replaceable(options)

  fault_table.read(source) catch e {
    fail Failure.bad_table("{options.table.text()}: {e.message}")
  }
}

fn require_replaceable(options: Options) {
  is_replaceable = deck_file.is_replaceable(options.deck.path()) catch io.Error(e) {
    fail Failure.bad_file("{e}")
  }

  if not is_replaceable {
    fail Failure.bad_file("\"{options.deck.text()}\" isn't a deck, so it wasn't replaced")
  }
}

fn report_error(exit_code: u8, message: Str) -> u8 {
  io.report(exit_code, "helpcards: {system.unquoted_line(message)}")
}

fn main() -> u8 {
  claim if result == 0 { io.save returned _ }

  options = cli.read<Options>("helpcards") catch e { return cli.report(e) }
  run(options) catch failure {
    return match failure {
      Failure(:bad_table(message)) => report_error(1, message)
      Failure(:bad_file(message)) => report_error(2, message)
      Failure(:bad_deck(message)) => report_error(3, "no deck was saved, because {message}")
      tasks.StopReport(_) =>
        report_error(3, "no deck was saved, because the old reader stopped partway")
    }
  }

  0
}
