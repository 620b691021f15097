// Helpers for the tests of the whole command, which run the real main on a simulated machine.
import server/scenarios { CommandResult, run_command, write_file }
import ../main
import ../samples

pub const example_intervals: Str = embed "../../example/intervals.csv"
pub const example_renamings: Str = embed "../../example/renamings.csv"
pub const example_finds: Str = embed "../../example/finds.txt"
pub const example_report: Str = embed "../../test/example.out"

// The machine starts with the example's files, and the sample table of taxa.
pub fn with_tool(scene: fn()) {
  scenarios.run(
    main.main,
    autostart: false,
    files: [
      ("i.csv", example_intervals),
      ("r.csv", example_renamings),
      ("t.csv", samples.taxa_csv),
      ("example/finds.txt", example_finds),
    ],
    scene,
  )
}

// Runs the command once on a new machine, after `files` have been written over those it starts
// with.
pub fn run_tool(arguments: Str, input: Str = "", files: [(Str, [u8])] = []) -> CommandResult {
  var result = CommandResult {}
  with_tool(() => {
    for (name, contents) in files { write_file(name, contents) }
    result = run_command(arguments, input: input)
  })

  result
}

pub type Table = ranges | appearances | counts | finds

pub table heading(shown: Table) -> Str {
  :ranges      => "genus,certain_first,certain_last,certain_from,certain_to,possible_from,possible_to,finds,doubtful"
  :appearances => "genus,appearance,age,from,to,site,written,source"
  :counts      => "interval,from,to,certain,doubtful,range_through"
  :finds       => "source,site,age,from,to,written,genus,species,identification"
}

// Prints one table as CSV, with the intervals in i.csv. It has to have just these rows and give
// just these messages, and the exit code has to be 1 if there are any messages, and otherwise 0.
pub fn expect_table(
  shown: Table,
  input: Str,
  rows: Str,
  messages: Str = "",
  options: Str = "",
  files: [(Str, [u8])] = [],
) {
  expect run_tool("-i i.csv -t {shown.name} --csv {options}", input, files) == CommandResult {
    exit_code: if messages.is_empty() { 0 } else { 1 },
    stdout: ended(heading(shown)) + ended(rows),
    stderr: ended(messages),
  }
}

// The command has to stop with just this message and the exit code 2, and print no table.
pub fn expect_refusal(arguments: Str, message: Str, input: Str = "", files: [(Str, [u8])] = []) {
  expect run_tool(arguments, input, files) == CommandResult { exit_code: 2, stderr: ended(message) }
}

fn ended(lines: Str) -> Text {
  if lines.is_empty() { "" } else { "{lines}\n" }
}
