// Writes a model out as a plan's text, in a random mix of the styles that README.md allows.
import random
import ./model { Model, width_of }
import ./random_models { pick, random_model }

// `left` and `right` are the columns of its walls.
pub data Frame { left: Int, right: Int, text: Text }

// The rows are the machines, the disks and then the blocks. `has_border` says whether there's a
// border above each row, and then below the last.
pub data Sketch { rows: List<List<Frame>>, has_border: List<Bool> }

data Border { corner: Char, line: Char }

const walls = ['|', '│', '║', '┃']

const borders = [
  Border { corner: '+', line: '-' },
  Border { corner: '+', line: '=' },
  Border { corner: '|', line: '-' },
  Border { corner: '┼', line: '─' },
  Border { corner: '╬', line: '═' },
]

// Decides where the walls go. Every frame has at least one column to spare.
pub fn Sketch.of(edit rng: random.Rng, model: Model) -> Sketch {
  var headings = List<Frame>(), columns = List<Frame>(), edge = rng.below(3)
  for machine, drives in model.drives.group_by(drive => drive.machine) {
    left = edge
    for at, drive in drives {
      var needed = (drive.labels() + [drive.name]).map(text_width).max() else 0
      if at == drives.size - 1 { needed = max(needed, text_width(machine) - (edge - left)) }
      columns.push(Frame { left: edge, right: edge + needed + 2 + rng.below(5), text: drive.name })
      edge = columns[columns.size - 1].right
    }

    if rng.chance(0.1) { edge += rng.between(1, 3) }  // A heading may be wider than its disks.
    headings.push(Frame { left, right: edge, text: machine })
    if rng.chance(0.4) { edge += rng.between(1, 4) }
  }

  var rows: List<List<Frame>> = [headings, columns]
  is_ragged = rng.chance(0.5)
  for row in 0..model.height() {
    var frames = List<Frame>()
    for at, drive in model.drives {
      if is_ragged and row >= drive.slots.size { continue }
      text = if drive.slots.get(row) is some(some(label)) { copy label } else { "" }
      frames.push(Frame { ..columns[at], text })
    }

    rows.push(frames)
  }

  border_chance = pick(edit rng, [0.0, 0.5, 1.0])
  Sketch { has_border: List.filled_by(rows.size + 1, _ => rng.chance(border_chance)), rows }
}

// Returns the whole plan, with the legend's lines split between the top and the bottom.
pub fn Sketch.write(self, edit rng: random.Rng, model: Model) -> Text {
  legend = legend_lines(edit rng, model)
  above = rng.below(legend.size + 1)
  lines = legend[..above] + @drawing_lines(edit rng, most_in_new_box: 2) + legend[above..]
  lines.join(pick(edit rng, ["\n", "\n", "\r\n", " \n"])) + pick(edit rng, ["", "\n"])
}

// Returns the drawing alone, as one box with an edge along its top and its bottom.
pub fn Sketch.boxed_lines(self, edit rng: random.Rng) -> List<Text> {
  border = pick(edit rng, borders.filter(style => style.corner != '|'))
  var inside = copy self
  inside.has_border[0] = false
  inside.has_border[@rows.size] = false
  var lines = inside.drawing_lines(edit rng, most_in_new_box: 0)
  lines.insert(0, border_line(@rows[0], border))
  lines.push(border_line(@rows[0], border))
  lines
}

// Blank cells are only drawn so as to start a new box if it has at most `most_in_new_box` labels.
fn Sketch.drawing_lines(self, edit rng: random.Rng, most_in_new_box: Int) -> List<Text> {
  wall = pick(edit rng, walls)
  border = pick(edit rng, borders)
  var lines = List<Text>()
  for row, frames in @rows {
    if @has_border[row] { lines.push(border_line(frames, border)) }
    if rng.chance(0.1) { lines.push("  # | a comment | in the drawing |") }

    var canvas = blank_canvas(frames)
    for frame in frames {
      canvas[frame.left] = "{wall}"
      canvas[frame.right] = "{wall}"
      write_inside(edit rng, edit canvas, frame)
    }

    // Names may be set in borders. A corner that's tight against a plain name could be part of it.
    if row < 2 and rng.chance(0.4) {
      style = if frames.all(fits_in_border) { border } else { Border { ..border, corner: wall } }
      for frame in frames.filter(fits_in_border) {
        set_in_border(edit rng, edit canvas, frame, style)
      }
    }

    // A blank cell may be closed off with a border, beside a neighbor's block.
    for frame in frames {
      if not frame.text.is_empty() or rng.chance(0.7) { continue }
      if border.corner == '|' or @labels_set_apart(row, frame) <= most_in_new_box {
        paint_border(edit canvas, frame, border)
      }
    }

    lines.push(canvas.join(""))
  }

  if @has_border[@rows.size] { lines.push(border_line(@rows[@rows.size - 1], border)) }
  lines
}

// How many labels could be left in a new box, if this blank cell were drawn as an edge.
fn Sketch.labels_set_apart(self, row: Int, frame: Frame) -> Int {
  column = @rows[row + 1..].filter_map(frames => {
    frames.first_where(each => each.left < frame.right and frame.left < each.right)
  })

  is_above_blank = column.first() is some(next) and next.text.is_empty()
  may_meet_edge = @has_border[row] or @has_border[row + 1] or is_above_blank
  if may_meet_edge { column.count(below => not below.text.is_empty()) } else { 0 }
}

// A canvas has the text of each column of one line.
fn blank_canvas(frames: [Frame]) -> List<Text> {
  List.filled<Text>(frames[frames.size - 1].right + 1, " ")
}

fn write_inside(edit rng: random.Rng, edit canvas: List<Text>, frame: Frame) {
  var column = frame.left + 1 + rng.below(frame.right - frame.left - text_width(frame.text))
  for char in frame.text.chars {
    canvas[column] = "{char}"
    if width_of(char) == 2 { canvas[column + 1] = "" }
    column += width_of(char)
  }
}

// A + that touches a stroke could be a corner, and a blank name would become a border.
fn fits_in_border(frame: Frame) -> Bool {
  frame.right - frame.left > text_width(frame.text) + 2
    and not frame.text.has('+')
    and frame.text is not "" | " " | "-" | ":"
}

fn set_in_border(edit rng: random.Rng, edit canvas: List<Text>, frame: Frame, border: Border) {
  paint_border(edit canvas, frame, border)
  var text = copy frame.text
  for spaced in [" {frame.text}", "{frame.text} ", " {frame.text} "] {
    if frame.right - frame.left > text_width(spaced) + 2 and rng.chance(0.5) { text = spaced }
  }

  write_inside(edit rng, edit canvas, Frame { left: frame.left + 1, right: frame.right - 1, text })
}

fn paint_border(edit canvas: List<Text>, frame: Frame, border: Border) {
  for column in frame.left + 1..frame.right { canvas[column] = "{border.line}" }
  for column in [frame.left, frame.right] { canvas[column] = "{border.corner}" }
}

fn border_line(frames: [Frame], border: Border) -> Text {
  var canvas = blank_canvas(frames)
  for frame in frames { paint_border(edit canvas, frame, border) }
  canvas.join("")
}

// The kinds of line are mixed, but the groups keep their order, and so do the files.
fn legend_lines(edit rng: random.Rng, model: Model) -> List<Text> {
  var kinds = [
    model.groups.map(group => {
      subject = "parity {listed(edit rng, group.parities)}"
      entry(edit rng, subject, group.members)
    }),
    model.files.map((name, labels) => entry(edit rng, "file {name}", labels)),
    List.filled_by<Text>(rng.below(4), _ => pick(edit rng, ["", "  ", "# file old = Z"])),
  ]
  if model.block_gigabytes is some(size) {
    kinds[2].push(entry(edit rng, "block size", [pick(edit rng, ["{size} GB", "{size}gb"])]))
  }

  var lines = List<Text>()
  while kinds.any(kind => not kind.is_empty()) {
    edit kind = kinds[rng.below(kinds.size)]
    if not kind.is_empty() { lines.push(kind.remove(0)) }
  }

  lines
}

fn entry(edit rng: random.Rng, subject: Str, values: [Text]) -> Text {
  start = pick<Text>(edit rng, ["", "", "  "]) + subject + pick(edit rng, [" = ", "=", "\t= "])
  start + listed(edit rng, values) + pick(edit rng, ["", "", "  # or = Z"])
}

fn listed(edit rng: random.Rng, values: [Text]) -> Text {
  var text = ""
  for at, value in values {
    if at > 0 { text.add(pick(edit rng, [" ", " + ", "+", ", ", ","])) }
    text.add(value)
  }

  text
}

fn text_width(text: Str) -> Int { text.char_list().sum(width_of) }

// Returns a random plan, and its text.
pub fn random_plan(seed: u64) -> (Model, Text) {
  var rng = random.new(seed)
  model = random_model(edit rng)
  text = Sketch.of(edit rng, model).write(edit rng, model)
  (model, text)
}
