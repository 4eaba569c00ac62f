// anywidth [OPTIONS] [EXPRESSION...]
must only panic explicitly

import big { Nat }
import cli
import io
import scan
import system
import tasks
import ./explanation { Explanation, Settings }
import ./inputs
import ./literals
import ./surveyor { TooManyCases }
import ./typing { Typing }
import ./verdict { Verdict }

// Evaluates an expression such as '(200u8 + 100) / 2' in its stated widths and without limits, and
// finds the first step that lost information. With no expression, it reads one from each line of
// standard input.
//
// Types are uN and iN, for any N. The operators are - ~ as * / % + - << >> rotl rotr & ^ |.
//
// --promote computes as C does, with --type as int. An operator that would have fewer bits than int
// has that type instead, so 200u8 + 100 is 300. Casts and rotations keep their types. Promoting an
// operand gets no step, unless int is unsigned and the operand is negative. A bare number counts as
// the type that C gives it, so 60 * 1000 is an int whatever it's added to. A >> by the width or
// more has no wrapped value, and nor has the lowest signed number % -1.
//
// An expression may name inputs. --input adc:u16=0..4095 declares a range, a:u8 all of a type's
// values, and vref:u16=3300 just one. If it names an input with several values, the report has each
// step's exact range, and the first combination of values that goes wrong.
//
// Ranges may be of any size if each is named once and goes only through + - * << >> -x ~x, casts,
// and / by a lone name or by something fixed. Otherwise each combination is tried, and an
// expression with more than --max-cases of them is refused.
//
// It exits with 0 if nothing was lost, 1 if something was, and 2 if there's no answer.
data Options {
  expression: List<cli.AnyText>,
  default_type: Text = "i32",  // the type of numbers that get none from the expression
  promote: Bool,  // do narrower arithmetic in the type of --type, as C does in int
  max_shift: Size = 65_536,  // the longest shift past a word's width to find a true value for
  inputs: List<cli.AnyText>,  // declares NAME:TYPE, NAME:TYPE=VALUE or NAME:TYPE=LOW..HIGH
  max_cases: Nat = Nat.from_u64(1_048_576),  // the most combinations of inputs to try one by one
}

Options is cli.Cli {
  expression as "EXPRESSION",
  default_type as "-t --type TYPE",
  max_shift as "--max-shift N",
  inputs as "--input DECLARATION",
  max_cases as "--max-cases N"
}

// Prints a step at a time, since a report is much larger than the values in it.
fn explain(source: Str, settings: Settings) -> Verdict {
  claim if succeeds and Explanation(source, settings) returns expected {
    result == expected.verdict() and io.printed() is some(out) and out.ends_with(expected.summary())
  }

  explanation = Explanation(source, settings)
  io.with_stdout(add => {
    for index in 0..explanation.step_count() {
      if explanation.step_text(index) is some(text) { add("{text}\n") }
    }

    add(explanation.summary())
  })

  explanation.verdict()
}

fn describe(mistake: scan.ParseError, source: Str) -> Text {
  rest = source.slice(mistake.offset, source.size) else panic("a mistake is in the source")
  if rest.is_empty() { return "at the end: {mistake.message}" }
  "column {mistake.offset + 1}, at '{rest.first_bytes(16)}': {mistake.message}"
}

fn complain(message: Str) -> u8 {
  claim result == 2

  io.report(Verdict.no_answer.exit_code, "anywidth: {system.unquoted_line(message)}")
}

// Returns the exit code. `place` goes before the message about a mistake.
fn run(source: Str, place: Str, settings: Settings) -> u8 {
  claim if succeeds { result <= 2 }
  claim if succeeds and Explanation(source, settings) returns expected {
    result == expected.verdict().exit_code
  }

  claim if succeeds and Explanation(source, settings) fails _ { result == 2 }

  // Only an isolated task is held to the memory that the machine or its container has.
  verdict = tasks.isolated(() => explain(source, settings)) catch e {
    return match e {
      scan.ParseError(mistake) => complain("{place}{describe(mistake, source)}")
      TooManyCases(_) => complain(
        "{place}the inputs have more combinations than --max-cases, which is {settings.max_cases}"
      )
      io.Error(problem) => fail problem
      tasks.StopReport(stop) => fail stop
    }
  }

  verdict.exit_code
}

// Carries on after a mistake, and returns the worst exit code.
fn run_each_line(settings: Settings) -> u8 {
  claim every run(_, _, _) returned code { code <= 2 }
  claim if succeeds {
    every run(_, _, _) returned code { result >= code }
  }

  claim if succeeds and result != 0 {
    any run(_, _, _) returned code { result == code }
  }

  if Terminal.is_terminal(:input) {
    io.print_error("Type an expression on each line. Ctrl-D ends.")
  }

  var worst = Verdict.intact.exit_code, line_number = 0
  io.each_stdin_line(line => {
    line_number += 1
    source = line.utf8_lossy()
    if source.is_blank() { return }
    worst = max(worst, run(source, "line {line_number}, ", settings))
    Console.print("")
  })

  worst
}

// Whether an argument could be either a request for help or the negation of an input. This has to
// look at the arguments itself, since `cli.read` prints the help as soon as it meets -h.
fn has_ambiguous_help() -> Bool {
  var has_short_help = false, declares_h = false, is_declaration = false
  for argument in Env.args() {
    if argument == "--" { break }
    if argument == "-h" { has_short_help = true }
    if argument.starts_with(if is_declaration { "h:" } else { "--input=h:" }) { declares_h = true }
    is_declaration = argument == "--input"
  }

  has_short_help and declares_h
}

const out_of_memory_code = 102

fn main() -> u8 {
  // It never exits with a better code than an expression's, and exits with 1 only for a loss.
  claim every run(_, _, _) returned code { result >= code }
  claim if result == 1 {
    any run(_, _, _) returned code { code == 1 }
  }

  // Input that couldn't be read, or a report that wasn't finished, never passes for an answer.
  claim if io.each_stdin_line failed _ or explain failed _ or run failed _ { result >= 2 }

  if has_ambiguous_help() {
    return complain("h is an input, so put -- before -h to negate it, or use --help for the help")
  }

  options = cli.read<Options>("anywidth") catch e { return cli.report(e) }
  default_type = literals.parse_type(options.default_type) catch mistake {
    return complain("--type: {mistake.message}")
  }

  declared = inputs.parse_all(options.inputs.map(input => input.text())) catch bad {
    return complain("--input '{bad.declaration}': {bad.message}")
  }

  settings = Settings {
    typing: Typing { default_type, dialect: if options.promote { :c } else { :plain } },
    max_shift: options.max_shift,
    inputs: declared,
    max_cases: options.max_cases,
  }

  (if options.expression.is_empty() {
    run_each_line(settings)
  } else {
    run(options.expression.map(part => part.text()).join(" "), "", settings)
  }) catch e {
    match e {
      io.Error(problem) => complain("{problem}")
      tasks.StopReport(stop) if stop.reason is :memory =>
        io.report(out_of_memory_code, "anywidth: there isn't enough memory for that expression")
      tasks.StopReport(_) => panic("only a lack of memory stops the work")
    }
  }
}
