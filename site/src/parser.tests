import ./examples { Example }

fn complaint(text: Str) -> Text {
  _ = parse(text) catch mistake { return "{mistake.line}: {mistake.message}" }
  "none"
}

test "each state builds on the one before" {
  script = Example.morning.script()
  expect script.names == ["key_slot", "key_check", "currency", "floor_limit", "tap_limit"]
  expect script.updates.map(update => update.title)
    == ["Rotate the PIN key", "Switch to yen", "Lower the limits"]
  expect script.states == [
    [1, 4021, 826, 50, 100, 0, 0, 0],
    [2, 7733, 826, 50, 100, 0, 0, 0],
    [2, 7733, 392, 9000, 15000, 0, 0, 0],
    [2, 7733, 392, 0, 10000, 0, 0, 0],
  ]
}

test "every example can be read" { expect complaint(each(Example.all).text) == "none" }

test "spacing, comments and Windows line ends don't matter" {
  script = parse("a=1 # one\r\n\r\nupdate\tGo # now\r\n\ta   =999999999\r\n")
  expect script.updates[0].title == "Go" and script.states[1][0] == 999_999_999
}

test "a setting's name may begin with update" {
  expect parse("update = 1\nupdates = 2\nupdate Go\nupdate = 3").names == ["update", "updates"]
}

test "a mistake is reported on its own line" {
  expect complaint("") == "1: Add an update, as in “update Rotate the key”."
  expect complaint("update Go") == "1: List the settings first, as in “key_slot = 1”."
  expect complaint("a = 1\nwhat") == "2: Write “name = number”, or “update” and a title."
  expect complaint("a b = 1") == "1: A name is 1 to 16 letters, digits or underscores."
  expect complaint("a = 1\n\na = 2") == "3: a is listed twice."
  expect complaint("a = 1\nupdate") == "2: Give the update a title, as in “update Rotate the key”."
  expect complaint("a = 1\nupdate {"é".repeat(41)}") == "2: Keep the title to 40 characters."
  expect complaint("a = 1\nupdate Go\nb = 2") == "3: b isn't one of the settings at the top."
  expect complaint("a = 1\nupdate Go\na = 2\na = 3") == "4: This update already changes a."
  expect complaint("a = 1\nupdate Go\n\nupdate On\na = 2") == "2: “Go” doesn't change any setting."
  expect complaint("a = 1\nupdate Go") == "2: “Go” doesn't change any setting."
}

test "a value has to be a whole number that fits" {
  value = each(
    "",
    "-1",
    "+1",
    "1.5",
    "ten",
    "99999999999999999999999",
    "4294967296",
    "0x100000000",
    "0x000000001",
    "0x",
    "0x12G4",
    "-0x1",
    "0x-1",
    "0x+1",
    "0x 12",
    "0x0x1",
    "00x1",
    "1_000",
    "FB5",
  )

  message = "A value is a whole number that fits in 32 bits, such as 4021 or 0xFB5."
  expect complaint("a = {value}") == "1: {message}"
  expect complaint("a = 1\nupdate Go\na = {value}") == "3: {message}"
}

test "a value may use all 32 bits, in decimal or in hex of either case" {
  (written, value) = each(
    ("010", 10),
    ("00000000000000000000007", 7),
    ("1000000000", 1_000_000_000),
    ("4294967295", 4_294_967_295),
    ("0x0", 0),
    ("0x00000010", 16),
    ("0XfB5", 4021),
    ("0xFFFFffff", 4_294_967_295),
  )

  script = parse("a = {written}\nupdate Go\na = {written}")
  expect script.states.map(state => Int(state[0])) == [value, value]
}

test "the limits are exact" {
  settings = List.filled_by(8, at => "s{at} = 0\n").join("")
  four_changes = "update Go\ns0 = 1\ns1 = 1\ns2 = 1\ns7 = 1\n"
  expect complaint(settings + four_changes.repeat(5)) == "none"
  expect complaint(settings + "more = 0") == "9: Storage has room for 8 settings."
  expect complaint(settings + four_changes + "s4 = 1")
    == "14: A journal page has room for 4 changes."
  expect complaint(settings + four_changes.repeat(6)) == "34: A script has up to 5 updates."
}

test "any text gives a script or a mistake on one of its lines" (text: Text) {
  _ = parse(text) catch mistake {
    expect 1 <= mistake.line <= max(text.lines().size, 1)
    return
  }
}

type Spelling = decimal | short_hex | padded_hex
data Value { number: u32, spelling: Spelling }
type Initial = List<Value> where 1 <= it.size <= 8
type Changes = List<(u8, Value)> where 1 <= it.size <= 4
type Updates = List<Changes> where 1 <= it.size <= 5

fn spelled(value: Value) -> Text {
  match value.spelling {
    :decimal => "{value.number}"
    :short_hex => "0x{Int(value.number).hex(1)}"
    :padded_hex => "0X{Int(value.number).hex(8).upper_ascii()}"
  }
}

// The proofs begin with a Script, so they can't see a line that's read wrongly.
test "any script that's written out is read back with the states that it describes" (
  initial: Initial,
  updates: Updates,
) {
  var text = "", values: Values = [0; 8]
  for setting, value in initial {
    text.add("s{setting} = {spelled(value)}\n")
    values[setting] = value.number
  }

  var states: List<Values> = [values]
  for at, changes in updates {
    text.add("\nupdate Number {at} # s0 = 1\n")
    for setting, value in Map.of(changes, change => (change.0 % initial.size, change.1)) {
      text.add("  s{setting} = {spelled(value)}\n")
      values[setting] = value.number
    }

    states.push(values)
  }

  script = parse(text)
  expect script.states == states
  for setting, value in initial {
    expect script.hex_settings.has(setting) == (value.spelling != :decimal)
  }

  expect script.names == List.filled_by(initial.size, setting => "s{setting}")
  expect script.updates.map(update => update.title)
    == List.filled_by(updates.size, at => "Number {at}")
}

test "in a title, a # is kept just if a digit comes straight after it" {
  (line, title) = each(
    ("update Load key #2", "Load key #2"),
    ("update Load key #2 # the spare", "Load key #2"),
    ("update #2", "#2"),
    ("update Go#2#3#", "Go#2#3"),
    ("update Go # now", "Go"),
    ("update Go #now", "Go"),
    ("update Go # 2", "Go"),
    ("update Go ##2", "Go"),
    ("update Go # see #2", "Go"),
    ("update Go #٢", "Go"),
  )

  expect parse("a = 1\n{line}\na = 2").updates[0].title == title
}

test "outside a title, every # starts a comment" {
  script = parse("#1 of 2\na = 1\nupdate = 5 #6\nupdate Go\n#2\na = 2 #3\nupdate = 7#8")
  expect script.states.map(state => (state[0], state[1])) == [(1, 5), (2, 7)]
  expect complaint("a = 1\nupdate#2\na = 2")
    == "2: Give the update a title, as in “update Rotate the key”."
}

test "a title's # and digits count toward its 40 characters" {
  expect complaint("a = 1\nupdate {"x".repeat(37)} #2 # more\na = 2") == "none"
  expect complaint("a = 1\nupdate {"x".repeat(38)} #2\na = 2")
    == "2: Keep the title to 40 characters."
}

// Text is built from these, so that a # comes before and after every kind of thing.
type Piece = u8 where it < 9
const pieces: List<Text> = ["Go", "é", " ", "\t", "7", "#2", "#0", "=", "#"]

// None of these leaves a # that would start a comment.
type TitlePieces = List<Piece> where it.size <= 12 and it.all(piece => piece != 8)

fn joined(picks: [Piece]) -> Text { picks.map(pick => pieces[pick]).join("") }

test "any title is read back whole, and no comment shows in it or changes a value" (
  middle: TitlePieces,
  comment: List<Piece>,
) {
  (title, rest) = (each("Go", "#1") + joined(middle), joined(comment))
  ending = each("", "#", "# {rest}", "#x{rest}", " ##{rest}")
  script = parse("#{rest}\na = 1#{rest}\n  update {title}{ending}\na = 2 #{rest}")
  expect script.updates.map(update => update.title) == [Text(title.trim())]
  expect script.states.map(state => state[0]) == [1, 2]
}

// Any # used to start a comment, and scripts that were written then are still kept.
test "cutting each line at its first # changes nothing of a script but its titles" (
  after_update: List<Piece>,
  after_value: List<Piece>,
) {
  text = "update = 1\nupdate Go\nupdate = 2{joined(after_value)}\nupdate {joined(after_update)}"
    + each("", "\nupdate = 3")

  whole = parse(text) catch _ { return }
  cut = parse(text.lines().map(line => line.cut('#').0).join("\n")) catch _ { return }
  expect whole.states == cut.states and whole.names == cut.names
  expect whole.updates.map(update => update.changes) == cut.updates.map(update => update.changes)
}
