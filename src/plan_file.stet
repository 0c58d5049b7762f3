// Reads and writes a plan as CSV. README.md has the format.
import csv
import unicode
import ./conditions { Celsius, Cooling, Percent, Quantity }
import ./plan { BinPlan, Mode }

// These are in the order that they're written.
table Column   | rule: LogLine {
  bin          | "a name"
  mode         | "auto, off or manual"
  target       | "a number from -100 to 100, with two decimals at most"
  max_humidity | "a number from 0 to 100, with two decimals at most"
  min_cooling  | "a number above 0 and up to 200, with two decimals at most"
}

// Why a file is refused.
pub data Mistake { line: Int?, problem: LogLine }

pub Mistake is Shown {
  fn text(self) -> LogLine {
    if @line is some(line) { "line {line}: {@problem}" } else { @problem }
  }
}

data Row { line: Int, cells: List<Text> }

fn Row.mistake(self, problem: LogLine) -> Mistake { Mistake { line: @line, problem } }

// Returns the rows that aren't empty, without the spaces around their cells.
fn filled_rows(file: [u8]) -> List<Row> {
  text = file.utf8() else {
    at = file.split('\n').list().find_where(line => line.utf8() is none)
    fail Mistake { line: at.map(index => index + 1), problem: "it isn't UTF-8" }
  }

  strict = csv.repair(text, ',', csv.Leniency { trim_around_quotes: true })
  var reader = csv.reader(strict, ','), rows = List<Row>()
  loop {
    has_row = reader.next() catch e { fail Mistake { line: e.line, problem: "{e.kind.message()}" } }
    if not has_row { return rows }
    cells = reader.row.map(cell => copy unicode.trim(cell))
    if cells.any(cell => not cell.is_empty()) { rows.push(Row { line: reader.line, cells }) }
  }
}

fn read_header(header: Row) -> List<Column> {
  var columns = List<Column>()
  for name in header.cells {
    column = Column.from_name(name) else fail header.mistake("column {name} is unknown")
    if columns.has(column) { fail header.mistake("column {name} is repeated") }
    columns.push(column)
  }

  columns
}

// Returns `bin_plan` with the value in a cell that isn't blank, or none if that's a bad one.
fn with_cell(take bin_plan: BinPlan, column: Column, cell: Str) -> BinPlan? {
  match column {
    :bin => {}
    :mode => bin_plan.mode = try Mode.from_name(cell)
    :target => bin_plan.target = try Celsius.of(try Quantity.read(cell))
    :max_humidity => bin_plan.limits.max_humidity = try Percent.of(try Quantity.read(cell))
    :min_cooling => bin_plan.limits.min_cooling = try Cooling.of(try Quantity.read(cell))
  }

  bin_plan
}

fn read_row(row: Row, columns: [Column], defaults: BinPlan) -> BinPlan {
  if row.cells.size != columns.size {
    fail row.mistake(
      "it needs a cell for each column, {columns.size} in all, and has {row.cells.size}"
    )
  }

  var bin_plan = defaults
  for at, column in columns {
    cell = row.cells[at]
    if cell.is_empty() { continue }
    bin_plan = with_cell(bin_plan, column, cell)
      else fail row.mistake("its {column.name} is {cell}, but has to be {column.rule}")
  }

  bin_plan
}

// Returns each bin's plan, in the file's order. What's blank or absent comes from `defaults`.
pub fn parse(file: [u8], defaults: BinPlan) -> Map<Text, BinPlan> {
  rows = filled_rows(file)
  header = rows.first()
    else fail Mistake { line: none, problem: "it's empty, so column bin is missing" }
  columns = read_header(header)
  bin_at = columns.find(:bin) else fail header.mistake("column bin is missing")

  var bins = Map<Text, BinPlan>()
  for row in rows[1..] {
    bin_plan = read_row(row, columns, defaults)
    id = row.cells[bin_at]
    if id.is_empty() { fail row.mistake("the bin is blank") }
    if bins.has(id) { fail row.mistake("bin {id} is repeated") }
    bins[id] = bin_plan
  }

  bins
}

fn Column.cell(self, id: Str, bin_plan: BinPlan) -> Text {
  match self {
    :bin => id
    :mode => bin_plan.mode.name
    :target => bin_plan.target?.text() else ""
    :max_humidity => bin_plan.limits.max_humidity.text()
    :min_cooling => bin_plan.limits.min_cooling.text()
  }
}

pub fn format(bins: Map<Text, BinPlan>) -> Text {
  var writer = csv.Writer.for_programs(',', line_ending: :lf)
  writer.write_row(Column.all.map(column => copy column.name))
  for id, bin_plan in bins {
    writer.write_row(Column.all.map(column => column.cell(id, bin_plan)))
  }

  writer.take_text()
}
