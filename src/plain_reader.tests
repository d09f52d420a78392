// A slow, plain reader of plans, written from README.md and NOTES.md, that says what a damaged plan
// should mean. It shares no code with the program, and knows only the characters that the random
// plans and their damage use.
import ./model { width_of }

// A disk is "machine:name", and a cell is "label on machine:name".
pub data Reading {
  disks: List<Text> = [],
  cells: List<Text> = [],
  groups: List<(List<Text>, List<Text>)> = [],
  files: List<(Text, List<Text>)> = [],
  size_in_thousandths: (Int, Text)? = none,
}

// Some text between two walls, and the columns that it has to itself.
data Room { text: Text, name: Text = "", columns: List<Int> }

const walls = "|│║┃┼╬"
const lines_of_borders = "-=─═"

// Returns none if the plan should be refused.
pub fn read_plainly(text: Str) -> Reading? {
  var rows = List<List<Room>>(), legend = List<Text>(), has_ended = false
  var below_first_blocks = List<Text>()

  // A letter for each line of the drawing: T for text, b for blank cells and - for a border.
  var outline = ""
  for untrimmed in text.split('\n') {
    line = untrimmed.trim_end()
    if line.has('\r') { return none }

    first = line.trim().chars.first()
    if first == '#' { continue }
    if first is some(char) and is_one_of(char, walls + lines_of_borders + "+") {
      rooms = try rooms_in(line)
      outline.add(if rooms.is_empty() { letter_for(line) } else { "T" })
      if rows.size >= 3 { below_first_blocks.push(line) }
      if rooms.is_empty() { continue }
      if has_ended or (rows.size < 2 and has_doubtful_plus(line)) { return none }
      rows.push(rooms)
    } else {
      if first is not none { legend.push(line) }
      if not rows.is_empty() { has_ended = true }
    }
  }

  if may_have_blank_names(outline) { return none }

  var reading = Reading {}
  drawn = try read_drawing(edit reading, rows)
  if rows[1].any(disk => has_second_box(below_first_blocks, disk)) { return none }
  for line in legend {
    if not read_entry(edit reading, line) { return none }
  }

  if agrees_with_drawing(reading, drawn) { reading } else { none }
}

// The line has no text.
fn letter_for(line: Str) -> Text {
  for cell in words_in(line, "|│║┃") {
    is_lone_dash = cell.has(' ') and cell.replace(" ", "").char_count() == 1
    if cell.chars.any(char => is_one_of(char, lines_of_borders)) and not is_lone_dash { return "-" }
  }

  "b"
}

fn may_have_blank_names(outline: Str) -> Bool {
  letters = outline.replace("-", "")
  boxes = words_in(outline, "-").map(box => box.replace("b", ""))
  not letters.starts_with("TT") and boxes.first_items(2) != ["T", "T"]
}

fn has_second_box(lines: [Text], disk: Room) -> Bool {
  column = lines.map(line => letters_in_column(line, disk)).join("")
  column.split_text("EE").list()[1..].any(box => box.count("L") >= 3)
}

// E for an edge, L for a label and b for a blank cell. Every label lines up with its disk.
fn letters_in_column(line: Str, disk: Room) -> Text {
  (left, right) = (disk.columns[0] - 1, disk.columns[disk.columns.size - 1] + 1)
  var stencil = ""
  for at, letter in stencil_of(line).chars.list() {
    char = line.char_list()[at]
    stencil.add((if is_one_of(char, "┼╬") { "*" } else { "{letter}" }).repeat(width_of(char)))
  }

  cell = stencil.pad_end(right + 1)[left..=right]
  inside = cell[1..cell.size - 1]
  has_uprights = cell.starts_with("|") or cell.ends_with("|")
  if has_words(inside) {
    return if is_dashed(inside) and not has_uprights { "EL" } else { "L" }
  }

  if inside.has('-') and (inside == "-" or inside.trim() != "-") {
    return if has_uprights or cell.starts_with("  ") or cell.ends_with("  ") { "" } else { "E" }
  }

  walled = cell.replace("*", "|")
  if walled.starts_with("|") and walled.ends_with("|") and walled.count("|") == 2 {
    "b"
  } else {
    ""
  }
}

// A letter for each character: | for a wall, * for a + that's a corner, - for a stroke and x for
// text. A space, a colon and any other + stand for themselves.
fn stencil_of(line: Str) -> Text {
  plain = line.char_list().map<Text>(char => {
    if is_one_of(char, walls) { return "|" }
    if is_one_of(char, lines_of_borders) { return "-" }
    if is_one_of(char, " :+") { "{char}" } else { "x" }
  }).join("")

  maybe = plain.replace("+-", "*-").replace("-+", "-*")
  List.filled_by<Text>(plain.size, at => {
    (left, right) = (backward(maybe[..at]), maybe[at + 1..])
    is_corner = maybe[at] == '*' and (leads_to_border(left, right) or leads_to_border(right, left))
    if is_corner { "*" } else { plain[at..at + 1] }
  }).join("")
}

// Both sides are read outward from the +.
fn leads_to_border(side: Str, other: Str) -> Bool {
  cell = first_cell(side)
  if not cell.starts_with("-") { return false }
  if has_words(cell) { return cell != side and cell.ends_with("-") }
  if cell == side or not cell.ends_with(" ") { return true }

  passed_over = if cell.trim() == "-" { "-+* " } else { "-+*" }
  other.chars.first_where(char => not is_one_of(char, passed_over)) != 'x'
}

fn has_doubtful_plus(line: Str) -> Bool {
  for stencil in [stencil_of(line), backward(stencil_of(line))] {
    for at, letter in stencil.bytes {
      (name, next) = (backward(first_cell(backward(stencil[..at]))), first_cell(stencil[at + 1..]))
      if letter != '*' or not has_words(name) or is_dashed(name) { continue }

      touches = ends_in_word(name)
      parts = name.split('+').list()
      for count in 1..parts.size {
        is_apart = not ends_in_word(parts[..count].join("+"))
        if parts[count].starts_with("-") and (touches or is_apart) { return true }
      }

      if name.starts_with("-") { return true }
      if has_words(next) and (touches or not is_dashed(next)) { return true }
    }
  }

  false
}

fn first_cell(stencil: Str) -> Str { stencil.cut('|').0.cut('*').0 }

fn has_words(cell: Str) -> Bool { cell.has('x') or cell.has('+') }

fn ends_in_word(cell: Str) -> Bool { cell.replace("-", "").bytes.last() is some('x' | '+') }

fn is_dashed(cell: Str) -> Bool { cell.starts_with("-") and cell.ends_with("-") }

fn backward(text: Str) -> Text { text.char_list().reversed().map(char => "{char}").join("") }

fn rooms_in(line: Str) -> List<Room>? {
  if line.has('\t') { return none }

  stencil = stencil_of(line)
  var rooms: List<Room> = [Room { text: "", columns: [] }], column = 0
  for at, char in line.char_list() {
    if stencil[at] is '|' | '*' {
      rooms.push(Room { text: "", columns: [] })
    } else {
      edit room = rooms[rooms.size - 1]
      room.text.push_char(char)
      for extra in 0..width_of(char) { room.columns.push(column + extra) }
    }

    column += width_of(char)
  }

  // The first and the last are outside the walls.
  if not is_blank(rooms[0]) or not is_blank(rooms[rooms.size - 1]) { return none }
  rooms
    .filter(room => not is_blank(room))
    .map(room => Room { ..room, text: room.text.trim(), name: name_in(room.text) })
}

fn name_in(text: Str) -> Text {
  var chars = text.char_list()
  if is_one_of(chars[0], lines_of_borders) and is_one_of(chars[chars.size - 1], lines_of_borders) {
    while is_one_of(chars[0], lines_of_borders) { _ = chars.remove(0) }
    while is_one_of(chars[chars.size - 1], lines_of_borders) { _ = chars.pop() }
  }

  chars.map(char => "{char}").join("").trim()
}

fn is_blank(room: Room) -> Bool {
  room.text.chars.all(char => is_one_of(char, lines_of_borders + " :"))
}

// Returns the labels that are drawn.
fn read_drawing(edit reading: Reading, rows: [List<Room>]) -> List<Text>? {
  if rows.size < 3 or has_repeats(rows[0].map(machine => machine.name)) { return none }

  if not (rows[0] + rows[1]).all(room => room.name.chars.any(is_letter_or_digit)) { return none }

  var used = Set<Text>(), drawn = List<Text>()
  for disk in rows[1] {
    above = rows[0].filter(machine => disk.columns.all(column => machine.columns.has(column)))
    [machine] = above else return none
    used.add(machine.name)
    reading.disks.push("{machine.name}:{disk.name}")
  }

  if used.size < rows[0].size or has_repeats(reading.disks) { return none }
  for block in rows[2..].flat_map(row => row) {
    disk = try rows[1].find_where(each => each.columns == block.columns)
    if not is_label(block.text) { return none }
    drawn.push(block.text)
    reading.cells.push("{block.text} on {reading.disks[disk]}")
  }

  drawn
}

fn is_label(text: Str) -> Bool {
  rest = text.char_list().filter(char => not is_one_of(char, "_-."))
  not rest.is_empty() and rest.all(is_letter_or_digit)
}

fn is_letter_or_digit(char: Char) -> Bool {
  char is 'a'..='z' | 'A'..='Z' | '0'..='9' | 'é' | 'ü' or width_of(char) == 2
}

// Returns whether the line was understood.
fn read_entry(edit reading: Reading, line: Str) -> Bool {
  equals = line.bytes.find('=') else return false
  subject = words_in(line[..equals], " \t")
  after = line[equals + 1..]
  value = after[..after.bytes.find_or_end('#')]
  blocks = words_in(value, " \t,+")
  if subject.size >= 2 and subject[0] == "parity" {
    reading.groups.push((words_in(subject[1..].join(" "), " ,+"), blocks))
  } else if subject.size >= 2 and subject[0] == "file" {
    reading.files.push((subject[1..].join(" "), blocks))
  } else if subject.join(" ") == "block size" and reading.size_in_thousandths is none {
    reading.size_in_thousandths = read_size(value.trim()) else return false
  } else {
    return false
  }

  true
}

fn read_size(text: Str) -> (Int, Text)? {
  first_letter = try text.chars.first_where(char => char is 'a'..='z' | 'A'..='Z')
  if first_letter is 'A'..='Z' and text.ends_with("b") { return none }

  for prefix in ["", "k", "M", "G", "T", "P", "Ki", "Mi", "Gi", "Ti", "Pi"] {
    lower = text.lower_ascii()
    number = lower.strip_suffix("{prefix}b".lower_ascii()) else continue
    (whole, decimals) = number.trim().cut('.')
    if (decimals else "").size > 3 { continue }
    thousandths = "{whole}{(decimals else "").pad_end(3, '0')}".to_int() else continue
    if thousandths > 0 { return (thousandths, "{prefix}B") }
  }

  none
}

fn agrees_with_drawing(reading: Reading, drawn: [Text]) -> Bool {
  for at, (_, members) in reading.groups {
    if reading.groups[at..].any(((own, _)) => members.any(member => own.has(member))) {
      return false
    }
  }

  parities = reading.groups.flat_map(((own, _)) => own)
  lists = reading.groups.flat_map(((own, members)) => [own, members])
  for blocks in lists + reading.files.map(((_, blocks)) => blocks) {
    if blocks.is_empty() or has_repeats(blocks) { return false }
    if not blocks.all(block => drawn.has(block)) { return false }
  }

  not has_repeats(parities)
    and not has_repeats(reading.files.map(((name, _)) => name))
    and not reading.files.any(((_, blocks)) => blocks.any(block => parities.has(block)))
}

fn words_in(text: Str, separators: Str) -> List<Text> {
  var words: List<Text> = [""]
  for char in text.chars {
    if is_one_of(char, separators) { words.push("") } else { words[words.size - 1].push_char(char) }
  }

  words.filter(word => not word.is_empty())
}

fn is_one_of(char: Char, chars: Str) -> Bool { chars.chars.any(each => each == char) }

fn has_repeats(names: [Text]) -> Bool { Set.of(names).size < names.size }
