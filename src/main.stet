// prose TEXT OBSERVATION
import cli
import io
import printf
import ./observation
import ./outline { max_nesting }
import ./parser
import ./report { Reporter }
import ./search { Budget, Verdict }
import ./sentence { SyntaxError }
import ./trial { Trial }

// Decides whether the numbered steps in TEXT permit the behavior in OBSERVATION. Exits with 0 if
// they do, 1 if they don't, 2 for unusable input, and 3 if it's undecided.
data Options {
  text: cli.File,               // the transcribed algorithms
  observation: cli.FileOrDash,  // the callbacks and results, or - for standard input
  budget: Budget = 1_000_000,   // give up after about N steps, over all attempts
  trace: Bool,                  // print every step of the run, and not just its choices
}

Options is cli.Cli { text as "TEXT", observation as "OBSERVATION" }

type BadInput { message: Text }

table exit_code(verdict: Verdict) -> u8 {
  :permitted(_)                     => 0
  :not_permitted(_, _)              => 1
  :out_of_budget(_) or :mistaken(_) => 3
}

fn main() -> u8 {
  options = cli.read<Options>("prose") catch e { return cli.report(e) }
  judge(options) catch e {
    message = match e {
      BadInput(bad) => bad.message
      io.Error(error) => "{error.unquoted()}"
    }

    io.print_error("prose: {printf.replace_control_chars(message)}")
    2
  }
}

fn judge(options: Options) -> u8 {
  // The search gets the budget that was asked for, and the exit code is its verdict.
  claim before search.decide(_, budget) { budget == options.budget }
  claim if succeeds {
    last search.decide returned verdict and match verdict {
      :permitted(_) => result == 0
      :not_permitted(_, _) => result == 1
      :out_of_budget(_) | :mistaken(_) => result == 3
    }
  }

  text = io.read_text(options.text.path())
  standard = parser.parse(text) catch e {
    fail match e {
      SyntaxError(error) => bad_syntax(options.text.text(), error)
      TooDeep(_) => BadInput { message: "{options.text.text()}: it nests over {max_nesting} deep" }
    }
  }

  name = options.observation.text()
  bytes = io.reader_or_stdin(options.observation.path()).read_all()
  source = bytes.utf8() else fail BadInput { message: "{name}: it isn't UTF-8" }
  file = observation.parse(source) catch error { fail bad_syntax(name, error) }
  trial = Trial(standard, file.observation) catch error {
    fail bad_syntax(name, SyntaxError { line: file.start_line, message: error.message })
  }

  verdict = search.decide(trial, options.budget)
  reporter = Reporter {
    trial,
    lines: file.lines,
    budget: options.budget,
    shows_every_step: options.trace,
  }

  io.write_stdout(reporter.report(verdict))
  exit_code(verdict)
}

fn bad_syntax(file: Str, error: SyntaxError) -> BadInput {
  BadInput { message: "{file}:{error.line}:{error.column}: {error.message}" }
}
