// Reads a file of trips, which has comma-separated values under a header that names the columns,
// and writes it back with each trip's chance of a claim.
import csv
import ./trips { Conditions, District, Hour, Road, Trip, Weather, max_district }

table Column | rule: Str {
  district   | "a number from 1 to {max_district}"
  hour       | "a number from 0 to 23"
  weather    | "clear, drizzle, storm or fog"
  road       | "street, avenue, highway, cobbles or dirt"
  claim      | "0 or 1"
}

pub type Problem =
  | not_utf8
  | quoting(csv.ErrorKind)
  | no_header
  | missing(Column)
  | repeated(Column)
  | wrong_width(row: Size, header: Size)
  | bad_value(Column)

// A quoted value may have line breaks, so the fault's row may start on an earlier line.
pub data Fault { line: Int, row_line: Int, problem: Problem }

pub fn Fault.message(self) -> Text {
  what = match @problem {
    :not_utf8 => "it isn't UTF-8"
    :quoting(kind) => "{kind.message()}"
    :no_header => "there's no header"
    :missing(column) => "the header has no {column.name} column"
    :repeated(column) => "the header has more than one {column.name} column"
    :wrong_width(row, header) =>
      "the row has {row.with_noun("value", "values")}, but the header has {header}"
    :bad_value(column) => "{column.name} has to be {column.rule}"
  }

  start = if @row_line < @line { ", in the row that starts on line {@row_line}" } else { "" }
  "line {@line}: {what}{start}"
}

// Returns every trip of the file, in order, or fails with its first fault.
pub fn read_trips(contents: [u8]) -> List<Trip> {
  claim if succeeds {
    are_trips_of(result, csv.table_of(csv.without_bom(contents, true), ','))
  }

  as_text(contents, text => trips_in(text))
}

type Row = List<List<u8>>

// Below the header, each row is one trip, and each trip is one row.
pub spec fn are_trips_of(trips: [Trip], table: [Row]) -> Bool {
  table.size == 1 + trips.size
    and (every name in ["district", "hour", "weather", "road", "claim"] {
      any place: Int { is_only_at(table[0], name, place) }
    })
    and every at, trip in trips { is_written(trip, table[0], table[1 + at]) }
}

spec fn is_only_at(header: Row, name: [u8], place: Int) -> Bool {
  0 <= place < header.size and every other, found in header { (found == name) == (other == place) }
}

// This goes by the header's names, and not by the places that the code found for them.
spec fn is_written(trip: Trip, header: Row, row: Row) -> Bool {
  row.size == header.size and every place, name in header {
    (if name == "district" { row[place].parse_digits(10) == trip.conditions.district })
      and (if name == "hour" { row[place].parse_digits(10) == trip.conditions.hour })
      and (if name == "weather" { row[place] == trip.conditions.weather.name })
      and (if name == "road" { row[place] == trip.conditions.road.name })
      and (if name == "claim" { row[place].parse_digits(10) == Int(trip.had_claim) })
  }
}

fn trips_in(text: Str) -> List<Trip> {
  claim if succeeds {
    are_trips_of(result, csv.table_of(csv.without_bom(text, true), ','))
  }

  spec table = csv.table_of(csv.without_bom(text, true), ',')
  var rows = csv.reader(text, ','), trips = List<Trip>()
  header = read_header(edit rows)
  places = find_places(header, rows.line)
  claim_place = find_place(header, rows.line, :claim)
  prove is_only_at(table[0], "district", places.district)
  prove is_only_at(table[0], "hour", places.hour)
  prove is_only_at(table[0], "weather", places.weather)
  prove is_only_at(table[0], "road", places.road)
  prove is_only_at(table[0], "claim", claim_place)
  while next_row(edit rows, header.size) {
    invariant is_plain(rows) and trips.size < table.size and unread(rows) == table[1 + trips.size..]
    invariant every at, trip in trips { is_written(trip, table[0], table[1 + at]) }

    (some(conditions), some(had_claim)) = (
      conditions_in(rows.row, places),
      claim_in(rows.row[claim_place]),
    ) else fail first_bad_value(rows, header, Column.all)
    trips.push(Trip { conditions, had_claim })
  }

  trips
}

// Returns the file's header and rows with a last column, `chance`, or fails with its first fault.
pub fn with_chances(contents: [u8], chance: fn(Conditions) -> F64) -> Text {
  as_text(contents, text => chances_in(text, chance))
}

fn chances_in(text: Str, chance: fn(Conditions) -> F64) -> Text {
  var rows = csv.reader(text, ','), priced = ""
  header = read_header(edit rows)
  places = find_places(header, rows.line)
  add_row(edit priced, header, "chance")
  while next_row(edit rows, header.size) {
    conditions = conditions_in(rows.row, places)
      else fail first_bad_value(rows, header, [:district, :hour, :weather, :road])
    add_row(edit priced, rows.row, chance(conditions).to_fixed(6))
  }

  priced
}

const needs_quotes = ascii_set(",\"\r\n")

// csv's own writer would also quote a value that starts with a byte-order mark.
fn add_row(edit out: Text, values: [Text], last: Str) {
  for value in values {
    if value.find_in(needs_quotes) is none {
      out.add(value)
    } else {
      out.add("\"{value.replace("\"", "\"\"")}\"")
    }

    out.push(',')
  }

  out.add(last)
  out.push('\n')
}

// Bytes that aren't UTF-8 are a fault, but one on an earlier line still comes first.
fn as_text<T>(contents: [u8], read: fn(Str) -> T fails Fault) -> T {
  if contents.utf8() is some(text) { return read(text) }
  at = contents.find_invalid_utf8() else panic("it isn't UTF-8")
  line = 1 + line_breaks(contents[..at])
  _ = read(contents.utf8_lossy()) catch fault {
    if fault.line < line { fail fault }
  }

  fail fault_at(line, :not_utf8)
}

spec fn is_plain(rows: csv.Reader) -> Bool { rows.separator_byte() == ',' and not rows.is_exact() }
spec fn unread(rows: csv.Reader) -> [Row] { csv.table_of(rows.remaining(), ',') }

spec fn is_same(values: [Text], row: Row) -> Bool {
  values.size == row.size and every place, value in values { value.bytes == row[place] }
}

// The reader has moved on by exactly one row, which has these values.
spec fn has_read(values: [Text], before: [Row], after: [Row]) -> Bool {
  before.size > 0 and after == before[1..] and is_same(values, before[0])
}

fn read_header(edit rows: csv.Reader) -> List<Text> {
  proved require is_plain(rows)
  claim is_plain(rows) and if succeeds { has_read(result, unread(old rows), unread(rows)) }

  if not next_values(edit rows) { fail fault_at(1, :no_header) }
  copy rows.row
}

// Returns false at the end of the file.
fn next_row(edit rows: csv.Reader, width: Size) -> Bool {
  proved require is_plain(rows)
  claim is_plain(rows)
  claim if succeeds and result {
    rows.row.size == width and has_read(rows.row, unread(old rows), unread(rows))
  }

  claim if succeeds and not result { unread(old rows).size == 0 }

  if not next_values(edit rows) { return false }
  if rows.row.size != width { fail fault_at(rows.line, :wrong_width(rows.row.size, width)) }
  true
}

fn next_values(edit rows: csv.Reader) -> Bool {
  rows.next() catch e {
    fail Fault { line: e.line, row_line: rows.line, problem: :quoting(e.kind) }
  }
}

// Says where in a row each of a trip's conditions is.
data Places { district: Size, hour: Size, weather: Size, road: Size }

fn find_places(header: [Text], line: Size) -> Places {
  Places {
    district: find_place(header, line, :district),
    hour: find_place(header, line, :hour),
    weather: find_place(header, line, :weather),
    road: find_place(header, line, :road),
  }
}

fn find_place(header: [Text], line: Size, column: Column) -> Size {
  claim if succeeds {
    result < header.size
      and every other, name in header { (name == column.name) == (other == result) }
  }

  place = header.find_where(name => name == column.name) else fail fault_at(line, :missing(column))
  if header[place + 1..].any(name => name == column.name) { fail fault_at(line, :repeated(column)) }
  place
}

fn conditions_in(row: [Text], places: Places) -> Conditions? {
  Conditions {
    district: try district_in(row[places.district]),
    hour: try hour_in(row[places.hour]),
    weather: try Weather.from_name(row[places.weather]),
    road: try Road.from_name(row[places.road]),
  }
}

fn district_in(value: Str) -> District? { District.of(try value.parse_digits(10)) }
fn hour_in(value: Str) -> Hour? { Hour.of(try value.parse_digits(10)) }

fn claim_in(value: Str) -> Bool? {
  number = try value.parse_digits(10)
  if number <= 1 { number == 1 } else { none }
}

// Finds the leftmost bad value among the needed columns of a row that has one.
fn first_bad_value(rows: csv.Reader, header: [Text], needed: [Column]) -> Fault {
  var line: Int = rows.line
  for place, value in rows.row {
    if Column.from_name(header[place]) is some(column)
        and needed.has(column)
        and not column.accepts(value) {
      return Fault { line, row_line: rows.line, problem: :bad_value(column) }
    }

    line += line_breaks(value)
  }

  panic("the row has a bad value")
}

fn Column.accepts(self, value: Str) -> Bool {
  match self {
    :district => district_in(value) is not none
    :hour => hour_in(value) is not none
    :weather => Weather.from_name(value) is not none
    :road => Road.from_name(value) is not none
    :claim => claim_in(value) is not none
  }
}

fn line_breaks(bytes: [u8]) -> Size { bytes.count(byte => byte == '\n') }
fn fault_at(line: Int, problem: Problem) -> Fault { Fault { line, row_line: line, problem } }
