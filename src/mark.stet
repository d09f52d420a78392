// Tells the walls and borders in one line of a drawing from its text.

// What a symbol is drawn for. A + is either a plus_corner or a plus, which is part of a name. The
// colon is for the rule under the first row of a Markdown table.
pub table Mark | is_wall: Bool | is_text: Bool {
  upright      | true          | false
  box_corner   | true          | false
  plus_corner  | true          | false
  stroke       | false         | false
  colon        | false         | false
  space        | false         | false
  plus         | false         | true
  text         | false         | true
}

// Returns one mark for each symbol. A + is a corner only where it ends a border, so that a machine
// can be called DS920+-main.
pub fn marks_of(symbols: [Str]) -> List<Mark> {
  var marks = symbols.map(mark_of)
  for at in corners_where(with_possible_corners(marks), starts_border) { marks[at] = :plus_corner }
  marks
}

// Takes any + that touches a stroke for a corner, since it might end another's border.
fn with_possible_corners(marks: [Mark]) -> List<Mark> {
  List.filled_by<Mark>(marks.size, at => {
    touches_stroke = marks.get(at - 1) is some(:stroke) or marks.get(at + 1) is some(:stroke)
    if marks[at] is :plus and touches_stroke { :plus_corner } else { marks[at] }
  })
}

// Returns the position of each + corner that meets the rule. A rule is written for one direction,
// and is tried with the line read both ways.
fn corners_where(marks: [Mark], rule: fn([Mark], Size) -> Bool) -> List<Size> {
  right_to_left = marks.reversed()
  var corners = List<Size>()
  for at, mark in marks {
    if mark is :plus_corner and (rule(marks, at) or rule(right_to_left, marks.size - 1 - at)) {
      corners.push(at)
    }
  }

  corners
}

// Whether a border runs to the right from this +.
fn starts_border(marks: [Mark], at: Size) -> Bool {
  piece = piece_after(marks, at)
  if piece.first() is not some(:stroke) { return false }

  ends_line = at + 1 + piece.size == marks.size
  if has_text(piece) { return not ends_line and is_set_in_border(piece) }
  if ends_line or piece.last() is not some(:space) { return true }

  // Strokes that stop short of the next wall may be the end of a name, as in | C++-- | or | a +- |.
  is_lone_dash = not is_bare_border(piece)
  before = marks[..at].last_where(mark => {
    not (mark is :stroke | :plus | :plus_corner or (is_lone_dash and mark is :space))
  })

  before is not some(:text)
}

// Whether, if this line has names, some + in it could be either a corner or part of a name.
pub fn has_unclear_plus(marks: [Mark]) -> Bool {
  not corners_where(marks, may_extend_name).is_empty()
}

// Whether this corner could also be part of the name on its left.
fn may_extend_name(marks: [Mark], at: Size) -> Bool {
  name = piece_before(marks, at)
  next = piece_after(marks, at)
  if not has_text(name) or is_set_in_border(name) { return false }

  // As in | a+-b-+c |, the name could go on into the next one.
  touches_name = ends_in_word(name)
  if has_text(next) and (touches_name or not is_set_in_border(next)) { return true }

  // As in |-- a+--| and | a +-- b+--+, a border could open before the name and close beyond the
  // corner. But in | a+-b +--+, the spaces show which + is which.
  for start in 0..name.size {
    may_open = name[start..].starts_with([:plus, :stroke])
    if may_open and (touches_name or not ends_in_word(name[..start])) { return true }
  }

  name[0] is :stroke
}

fn ends_in_word(marks: [Mark]) -> Bool {
  marks.last_where(mark => mark is not :stroke) is some(last) and last.is_text
}

// A piece is what's between one wall and the next.
fn piece_after(marks: [Mark], at: Size) -> [Mark] {
  rest = marks[at + 1..]
  rest[..rest.find_where(mark => mark.is_wall) else rest.size]
}

fn piece_before(marks: [Mark], at: Size) -> [Mark] {
  if marks[..at].find_last_where(mark => mark.is_wall) is some(wall) {
    marks[wall + 1..at]
  } else {
    marks[..at]
  }
}

pub fn has_text(piece: [Mark]) -> Bool { piece.any(mark => mark.is_text) }

// Whether strokes touch the walls at both ends of the piece.
pub fn is_set_in_border(piece: [Mark]) -> Bool {
  piece.first() is some(:stroke) and piece.last() is some(:stroke)
}

// Whether the piece is a border with no text in it. A lone dash with space beside it, as in | - |,
// stands for a blank.
pub fn is_bare_border(piece: [Mark]) -> Bool {
  piece.has(:stroke)
    and not has_text(piece)
    and (piece.size == 1 or piece.count(mark => mark is not :space) > 1)
}

fn mark_of(symbol: Str) -> Mark {
  if symbol == " " { return :space }  // Most symbols are, so this is worth a test of its own.
  if symbol == "+" { return :plus }
  if symbol == ":" { return :colon }
  if symbol.chars.all(char => char.is_space()) { return :space }
  if symbol.chars.all(is_horizontal) { return :stroke }
  if symbol.chars.all(is_upright) { return :upright }
  if symbol.chars.all(is_wall_char) { :box_corner } else { :text }
}

// Whether a line that begins with this character belongs to a drawing.
pub fn starts_row(first: Char) -> Bool {
  first == '+' or is_wall_char(first) or is_horizontal(first)
}

pub fn is_wall_char(char: Char) -> Bool {
  char == '|' or (is_box_drawing(char) and not is_horizontal(char))
}

fn is_box_drawing(char: Char) -> Bool { char is '\u{2500}'..='\u{257f}' }

fn is_upright(char: Char) -> Bool {
  char is '|' | '│' | '┃' | '║' | '┆' | '┇' | '┊' | '┋' | '╎' | '╏'
}

fn is_horizontal(char: Char) -> Bool {
  char is '-' | '=' | '─' | '━' | '═' | '┄' | '┅' | '┈' | '┉' | '╌' | '╍'
}
