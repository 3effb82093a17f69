const header = "district,hour,weather,road,claim\n"
const good = "7,12,clear,street,0\n"

const calm = Trip {
  conditions: Conditions { district: 7, hour: 12, weather: :clear, road: :street },
  had_claim: false,
}

fn refusal(contents: [u8]) -> Text {
  _ = read_trips(contents) catch fault { return fault.message() }
  "accepted"
}

// Says how a spreadsheet, or a person, might write one row.
data Style { zeros: u8, is_quoted: Bool, ends_in_crlf: Bool, follows_empty_line: Bool, note: Text }

fn written(values: [Text], turn: u8, style: Style) -> Text {
  var cells = values.map(value => if style.is_quoted { "\"{value}\"" } else { "{value}" })
  cells.push("\"{style.note.replace("\"", "\"\"")}\"")
  cells.rotate_left(turn % 6)
  ending = if style.ends_in_crlf { "\r\n" } else { "\n" }
  "{if style.follows_empty_line { ending } else { "" }}{cells.join(",")}{ending}"
}

test "any trips read back, however they're written" (
  rows: List<(Trip, Style)>,
  top: Style,
  turn: u8,
  has_mark: Bool,
  has_last_ending: Bool,
) {
  var text: Text = if has_mark { "\u{feff}" } else { "" }
  names: List<Text> = ["district", "hour", "weather", "road", "claim"]
  text.add(written(names, turn, Style { ..top, note: "note {top.note}" }))
  for (trip, style) in rows {
    Conditions { district, hour, weather, road } = trip.conditions
    zeros = "0".repeat(style.zeros % 30)
    values: List<Text> = [
      "{zeros}{district}",
      "{zeros}{hour}",
      weather.name,
      road.name,
      "{zeros}{Int(trip.had_claim)}",
    ]
    text.add(written(values, turn, style))
  }

  contents = if has_last_ending { text[..] } else { text.trim_suffix("\n").trim_suffix("\r") }
  expect read_trips(contents) == rows.map(row => row.0)
}

test "other columns may be repeated, unnamed, empty or long" {
  long = "x".repeat(1 << 21)
  expect read_trips("a,a,,Hour,{header}1,,{long},99,{good}") == [calm]
}

test "a bad value is refused" {
  (row, message) = each(
    ("0,12,clear,street,0", "district has to be a number from 1 to 1048575"),
    ("1048576,12,clear,street,0", "district has to be a number from 1 to 1048575"),
    ("7,24,clear,street,0", "hour has to be a number from 0 to 23"),
    ("7,12,Clear,street,0", "weather has to be clear, drizzle, storm or fog"),
    ("7,12,clear,street ,0", "road has to be street, avenue, highway, cobbles or dirt"),
    ("7,12,clear,street,2", "claim has to be 0 or 1"),
    (",,,,", "district has to be a number from 1 to 1048575"),
  )
  expect refusal("{header}{good}\r\n{row}\n{good}x") == "line 4: {message}"
}

test "a number is digits alone, and doesn't wrap" {
  number = each(
    "",
    "+1",
    "-0",
    " 1",
    "1 ",
    "1.0",
    "1e0",
    "0x1",
    "0_1",
    "١",
    "true",
    "4294967297",
    "18446744073709551617",
  )
  expect refusal("{header}{number},1,fog,dirt,1").starts_with("line 2: district")
  expect refusal("{header}1,{number},fog,dirt,1").starts_with("line 2: hour")
  expect refusal("{header}1,1,fog,dirt,{number}").starts_with("line 2: claim")
}

test "a row of the wrong shape is refused" {
  (row, message) = each(
    ("7,12,clear,street", "the row has 4 values, but the header has 5"),
    ("7,12,clear,street,0,", "the row has 6 values, but the header has 5"),
    (" ", "the row has 1 value, but the header has 5"),
    ("\"\"", "the row has 1 value, but the header has 5"),
    ("7,12,\"clear,street,0", "a quote isn't closed"),
    ("7,12,cle\"ar,street,0", "an unquoted cell contains a quote"),
    ("7,12,\"clear\" ,street,0", "there's text after a cell's closing quote"),
    ("7,12,clear,street,0\r7", "a CR isn't followed by an LF"),
  )
  expect refusal("{header}{good}{row}\n{good}") == "line 3: {message}"
}

test "the header has to name each column once" {
  name = each("district", "hour", "weather", "road", "claim")
  expect refusal("\n{header.replace(name, name.upper_ascii())}{good}")
    == "line 2: the header has no {name} column"
  expect refusal("{name},{header}") == "line 1: the header has more than one {name} column"
}

expect refusal(each("", "\u{feff}", "\n\r\n")) == "line 1: there's no header"

test "the leftmost bad value is the first" {
  expect refusal("claim,road,weather,hour,district\n2,street,clear,24,0")
    .starts_with("line 2: claim")
}

test "the lines inside a quoted value are counted" {
  start = "note,{header}\"a\r\n\nb\",{good}"
  expect refusal("{start}c,7,12,clear,street,2") == "line 5: claim has to be 0 or 1"
  expect refusal("{start}\"c\nd\",7,12,clear,street,2")
    == "line 6: claim has to be 0 or 1, in the row that starts on line 5"
  expect refusal("{start}\"c,{good}d,{good}\"e\",{good}")
    == "line 7: there's text after a cell's closing quote, in the row that starts on line 5"
}

test "bytes that aren't UTF-8 are refused, unless an earlier line is" {
  latin = concat(["Z", [0xe9], ",{good}"])
  bad = "a,7,12,clear,street,2\n"
  expect refusal(concat(["note,{header}\n", latin, bad])) == "line 3: it isn't UTF-8"
  expect refusal(concat(["note,{header}", bad, latin])) == "line 2: claim has to be 0 or 1"
  expect refusal(concat([[0xff, 0xfe], header])) == "line 1: it isn't UTF-8"
}

const needed = "district,hour,weather,road"

// A chance that shows which trip it was worked out for.
fn telltale(it: Conditions) -> F64 {
  F64(it.district) + F64(it.hour) / 100.0 + F64(10 * Int(it.weather) + Int(it.road)) / 10_000.0
}

fn priced(contents: [u8]) -> Text {
  with_chances(contents, it => telltale(it)) catch fault { fault.message() }
}

test "each row keeps its values and its place, and gets its own chance" (
  trips: List<(Conditions, Style)>,
  turn: u8,
) {
  plain = Style {
    zeros: 0,
    is_quoted: false,
    ends_in_crlf: true,
    follows_empty_line: true,
    note: "",
  }

  var text = written(["district", "hour", "weather", "road", "claim"], turn, plain)
  for (it, style) in trips {
    zeros = "0".repeat(style.zeros % 3)
    text.add(
      written(
        ["{zeros}{it.district}", "{it.hour}", it.weather.name, it.road.name, "?"],
        turn,
        style,
      )
    )
  }

  last: List<Text> = ["chance"] + trips.map(trip => telltale(trip.0).to_fixed(6))
  rows = csv.rows(text, ',')
  expect csv.rows(priced(text), ',') == List.filled_by(last.size, k => rows[k] + [last[k]])
}

test "a value is quoted only if it has a comma, a quote or a line break" {
  (value, is_quoted) = each(
    ("a,b", true),
    ("\"\"", true),
    ("a\nb", true),
    ("a\r\n\r\nb", true),
    ("a\rb", true),
    ("", false),
    (" a\t", false),
    ("=1+1", false),
    ("\u{feff}é\u{2028}\u{0}", false),
  )
  shown: Text = if is_quoted { "\"{value}\"" } else { value }
  expect priced("{needed},\"{value}\"\r\n\"07\",3,fog,avenue,\"{value}\"")
    == "{needed},{shown},chance\n07,3,fog,avenue,{shown},7.033100\n"
}

test "a header with no trips is priced" {
  expect priced("\u{feff}\n{needed}{each("", "\n", "\r\n\r\n")}") == "{needed},chance\n"
}

test "in pricing, claim and chance are columns like any other" {
  expect priced("claim,claim,chance,{needed}\n,x,y,7,0,clear,street")
    == "claim,claim,chance,{needed},chance\n,x,y,7,0,clear,street,7.000000\n"
  expect priced("claim,{needed}\nx,7,24,clear,street")
    == "line 2: hour has to be a number from 0 to 23"
}

test "pricing refuses what fitting does" {
  contents = each(
    concat([""]),
    concat(["district,weather,road,claim"]),
    concat(["road,{header}"]),
    concat(["{header}{good}7,12,clear,street"]),
    concat(["{header}{good}7,12,clear,\"street,0"]),
    concat(["{header}{good}7,12,clear,lane,0"]),
    concat(["{header}{good}7,12,clear,street,", [0xc3]]),
  )
  expect priced(contents).starts_with("line ") and priced(contents) == refusal(contents)
}
