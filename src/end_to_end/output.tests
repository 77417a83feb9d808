// What the tests expect the commands to print, and how they read a report.
import server/scenarios { CommandResult }

pub fn refused(message: Str) -> CommandResult {
  CommandResult { exit_code: 2, stderr: "floodledger: {message}\n" }
}

pub fn refused_as_too_large(level: Int) -> CommandResult {
  refused(
    "the amounts at level {level} come to more than 92233720368547758.07, "
      + "which is too large to keep exact"
  )
}

pub fn escape_warning(level: Int, position: Str) -> Text {
  "Above level {level}, water escapes the surveyed grid at {position}.\n"
    + "Higher levels only count paths inside the grid.\n"
}

pub fn stray_warning(lines: Str, line: Int, plot: Int) -> Text {
  "floodledger: warning: the register has {lines} whose plot isn't in the grid. "
    + "The first is line {line}, for plot {plot}.\n"
}

pub fn road_warning(level: Int) -> Text {
  "floodledger: warning: level {level} floods every --access cell, "
    + "so all dry land counts as cut off.\n"
}

pub const plot_heading = "level,plot,newly flooded,newly cut off,remainder,bought out,amount"

// One of the report's parts, without its title.
pub fn section(run: CommandResult, title: Str) -> Text {
  (_, some(rest)) = run.stdout.cut_text("\n{title}\n") else panic("the report has that part")
  rest.cut_text("\n\n").0.trim_end()
}

// A table's rows without its headings.
pub fn table_rows(run: CommandResult, title: Str) -> List<Text> {
  section(run, title).lines()[1..].map(line => single_spaced(line))
}

pub fn single_spaced(line: Str) -> Text { line.words().list().join(" ") }
