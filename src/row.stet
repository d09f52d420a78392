// Cuts one line of a drawing at its walls.
import unicode
import ./mark {
  Mark, has_text, has_unclear_plus, is_bare_border, is_set_in_border, is_wall_char, marks_of,
}
import ./mistake { Mistake }
import ./screen { Screen, are_left_to_right }

// The text between two walls, and their screen columns. `name` is the text without any border that
// it's set in.
pub data Span { left: Int, right: Int, text: Text, name: Text }

pub fn Span.shares_walls_with(self, other: Span) -> Bool {
  @left == other.left and @right == other.right
}

// Spans that are blank or only hold a border are left out. There's a mark for each visible symbol.
pub type Row {
  pub readonly line: Int,
  pub readonly spans: List<Span>,
  pub readonly screen: Screen,
  marks: List<Mark>,
}
  claim are_side_by_side(@spans)
  claim every span in @spans {
    not span.text.chars.any(is_wall_char) and not span.name.chars.any(is_wall_char)
  }

// Whether the spans run from left to right and don't overlap, so that no column is in two of them.
pub spec fn are_side_by_side(spans: [Span]) -> Bool {
  every at, span in spans {
    span.left < span.right and every earlier in 0..at { spans[earlier].right <= span.left }
  }
}

// Some or all of a line. A symbol is one character as a person sees it, and each has a mark.
data Piece { symbols: [Str], marks: [Mark] }

pub fn Row.parse(line: Int, text: Str) -> Row {
  if text.trim_end().has('\t') {
    fail Mistake(line, "use spaces in the drawing, since a tab has no fixed width")
  }

  symbols = symbols_in(text)
  marks = marks_of(symbols)
  widths = symbols.map(width_of)
  screen = Screen.of(marks, widths)
  spans = read_spans(line, Piece { symbols, marks }, screen.walls())
  Row { line, spans, screen, marks: visible_marks(marks, widths) }
}

fn symbols_in(text: Str) -> List<Str> {
  var symbols = List<Str>()
  symbols.reserve(text.size)  // Growing the list as it goes would slow down every row.
  for symbol in unicode.graphemes(text) { symbols.push(symbol) }
  symbols
}

// Most symbols are ASCII, and needn't be looked up.
fn width_of(symbol: Str) -> Size {
  if symbol.size == 1 { 1 } else { unicode.display_width(symbol) }
}

// `walls` has the screen column of each wall in the line.
fn read_spans(line: Int, whole: Piece, walls: [Int]) -> List<Span> {
  proved require are_left_to_right(walls)
  claim if succeeds { are_side_by_side(result) }

  var spans = List<Span>()
  for at, piece in cut_at_walls(whole) {
    if not has_text(piece.marks) { continue }
    if at == 0 or at == walls.size { fail outside_walls(line, piece, whole) }

    text = text_of_span(line, piece.symbols)
    name = if is_set_in_border(piece.marks) {
      text_of_span(line, without_border(piece))
    } else {
      copy text
    }

    spans.push(Span { left: walls[at - 1], right: walls[at], text, name })
  }

  spans
}

// Returns the piece before each wall, and then the one after the last.
fn cut_at_walls(whole: Piece) -> List<Piece> {
  var pieces = List<Piece>(), start: Size = 0
  for marks in whole.marks.split_where(mark => mark.is_wall) {
    pieces.push(Piece { symbols: whole.symbols[start..start + marks.size], marks })
    start += marks.size + 1
  }

  pieces
}

// A row's form is judged by what can be seen of it.
fn visible_marks(marks: [Mark], widths: [Size]) -> List<Mark> {
  if widths.all(width => width > 0) { return marks }

  var visible = List<Mark>()
  for at, mark in marks {
    if widths[at] > 0 { visible.push(mark) }
  }

  visible
}

pub fn Row.has_text(self) -> Bool { not @spans.is_empty() }

// Whether any span reaches in between walls at these screen columns.
pub fn Row.has_text_between(self, left: Int, right: Int) -> Bool {
  @spans.get(@spans.partition_point(span => span.right <= left)) is some(next) and next.left < right
}

// A label can't have a + in it, so only a row of names needs this check.
pub fn Row.check_corners(self) {
  if has_unclear_plus(@marks) { fail unclear_plus(@line) }
}

pub type Shape = text | blank_cells | border

pub fn Row.shape(self) -> Shape {
  if @has_text() { return :text }
  if @marks.split_where(mark => mark is :upright).any(is_bare_border) {
    :border
  } else {
    :blank_cells
  }
}

fn without_border(piece: Piece) -> [Str] {
  first = piece.marks.find_where(mark => mark is not :stroke) else panic("a span has text")
  last = piece.marks.find_last_where(mark => mark is not :stroke) else panic("a span has text")
  piece.symbols[first..=last]
}

// A wall that shares a symbol with another character isn't cut at, though it still looks like one.
fn text_of_span(line: Int, symbols: [Str]) -> Text {
  claim if succeeds { not result.chars.any(is_wall_char) }

  joined = symbols.join("")
  text = unicode.trim(joined)
  if text.chars.any(is_wall_char) {
    fail Mistake(
      line,
      "a wall has an accent or an invisible character joined to it, so type it again",
    )
  }

  text
}

// In +-- a+-b --+, text is only left outside because the middle + was taken for a corner.
fn outside_walls(line: Int, piece: Piece, whole: Piece) -> Mistake {
  if has_unclear_plus(whole.marks) { return unclear_plus(line) }
  Mistake(line, "'{unicode.trim(piece.symbols.join(""))}' needs a | on each side")
}

fn unclear_plus(line: Int) -> Mistake {
  Mistake(line, "a + here could be a corner or part of a name, so draw the name as in | a+b |")
}
