// The command: reads the files, reports what can't be used, and prints the tables.
import cli
import io
import printf
import ./counts { Share }
import ./finds { Find }
import ./renamings { Renamings }
import ./report { Results, Section }
import ./submissions
import ./tables
import ./taxa { Group, Taxa }
import ./timescale { Timescale }

// Works out each fossil genus's certain and possible range in time. With no SUBMISSION, it reads
// standard input. With --majority, a site counts in each interval that holds more than half of its
// age, though never in a subdivision of that age.
data Options {
  intervals: cli.File,                // a CSV table with the columns name, start_ma and end_ma
  renamings: cli.File?,               // a CSV table with the columns old_name and new_name
  taxa: cli.File?,                    // a CSV table with the columns name, rank and parent
  within: Text?,                      // use only the finds in this group of the taxa
  submissions: List<cli.FileOrDash>,  // lines such as "site NAME | AGE", each followed by its finds
  majority: Bool,                     // count a site where most of its age lies
  section: Section?,                  // print only this table
  csv: Bool,                          // print that table as CSV
} where section is not none or not csv, "--csv needs --table"

Options is cli.Cli {
  intervals as "-i --intervals FILE",
  renamings as "-r --renamings FILE",
  taxa as "--taxa FILE",
  within as "--within NAME",
  submissions as "SUBMISSION",
  section as "-t --table"
}

table Outcome | exit_code: u8 {
  complete    | 0
  partial     | 1
  bad_input   | 2
  output_lost | 3
}

// Something that's wrong with a line of an input file.
data Problem { file: Text, line: Int, message: Text }

fn Problem.print(self) {
  io.print_error(printf.replace_control_chars("{@file}:{@line}: {@message}"))
}

fn read_table<T: Owned>(file: cli.File, parse: fn(Str) -> T fails tables.TableError) -> T {
  parse(io.read_text(file.path())) catch tables.TableError(e) {
    fail Problem { file: file.text(), line: e.line, message: e.message }
  }
}

// What has been read so far.
data Inputs {
  scale: Timescale,
  renamings: Renamings = Renamings.empty(),
  taxa: Taxa? = none,
  group: Group? = none,
  finds: List<Find> = [],
  problems: List<Problem> = [],
}

fn Inputs.read_renamings(edit self, file: cli.File) {
  @renamings = read_table(file, text => Renamings.parse(text))
  for circle in @renamings.circles() {
    message = "circular renaming: {circle.description()}"
    @problems.push(Problem { file: file.text(), line: circle.line, message })
  }
}

fn Inputs.choose_group(edit self, name: Str) {
  listed = @taxa else fail cli.invalid("fossil-ranges", "--within {name} needs --taxa")
  @group = listed.group(name)
    else fail cli.invalid("fossil-ranges", "--within needs a listed group, and {name} isn't one")
}

// Bytes that aren't UTF-8 spoil only the name or the age that they're in.
fn Inputs.read_submission(edit self, file: cli.File?) {
  name = file?.text() else "stdin"
  text = io.reader_or_stdin(file?.path()).read_all().utf8_lossy()
  submission = submissions.parse(name, text, @scale, @renamings, @taxa)
  for rejection in submission.rejections {
    @problems.push(Problem {
      file: name,
      line: rejection.line,
      message: rejection.reason.message(),
    })
  }

  @finds.append(take submission.finds)
}

fn read_inputs(options: Options) -> Inputs {
  var inputs = Inputs { scale: read_table(options.intervals, text => Timescale.parse(text)) }
  if options.renamings is some(file) { inputs.read_renamings(file) }
  if options.taxa is some(file) { inputs.taxa = read_table(file, text => Taxa.parse(text)) }
  if options.within is some(name) { inputs.choose_group(name) }
  if options.submissions.is_empty() { inputs.read_submission(none) }
  for submission in options.submissions { inputs.read_submission(submission.file()) }
  if inputs.group is some(group) { inputs.finds = group.own_finds(take inputs.finds) }
  inputs
}

fn format_results(results: Results, options: Options) -> Text {
  section = options.section else return results.text(report.usual_sections)
  if options.csv { results.csv(section) } else { results.text([section]) }
}

fn run(options: Options) -> Outcome {
  inputs = read_inputs(options) catch e {
    match e {
      Problem(problem) => problem.print()
      cli.Error(mistake) => _ = cli.report(mistake)
      io.Error(reason) => Log.line("fossil-ranges: {reason}")
    }

    return :bad_input
  }

  for problem in inputs.problems { problem.print() }
  share: Share = if options.majority { :majority } else { :whole }
  output = format_results(Results(take inputs.finds, inputs.scale.intervals(), share), options)
  io.with_stdout(add => add(output)) catch e {
    Log.line("fossil-ranges: the output is incomplete: {e}")
    return :output_lost
  }

  if inputs.problems.is_empty() { :complete } else { :partial }
}

fn main() -> u8 {
  options = cli.read<Options>("fossil-ranges", reject_repeats: true) catch e {
    return cli.report(e)
  }

  run(options).exit_code
}
