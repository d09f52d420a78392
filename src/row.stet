// Cuts one line of a drawing at its walls.
import unicode
import ./mistake { Mistake }
import ./outline { Shape }

// The text between two walls. Walls are placed by screen column, so that what lines up for the
// person drawing lines up here too.
pub data Span { left: Int, right: Int, text: Text }

// Spans that are blank or only hold a border are left out.
pub type Row { pub readonly line: Int, pub readonly spans: List<Span> }
  claim are_side_by_side(@spans)
  claim every span in @spans { not span.text.chars.any(is_wall_char) }

// Whether the spans run from left to right and don't overlap, so that no column is in two of them.
pub spec fn are_side_by_side(spans: [Span]) -> Bool {
  every at, span in spans {
    span.left < span.right and every earlier in 0..at { spans[earlier].right <= span.left }
  }
}

pub fn Row.parse(line: Int, text: Str) -> Row {
  if text.trim_end().has('\t') {
    fail Mistake(line, "use spaces in the drawing, since a tab has no fixed width")
  }

  symbols = unicode.graphemes(text).list()
  var spans = List<Span>(), content = "", column = 0
  var last_wall: Int? = none
  for at, symbol in symbols {
    invariant if last_wall is some(wall) {
      wall < column and every span in spans { span.right <= wall }
    } else {
      spans.is_empty()
    }

    if is_wall(symbols, at) {
      if not is_border(content) {
        left = last_wall else fail outside_walls(line, content)
        spans.push(Span { left, right: column, text: text_of_span(line, content) })
      }

      last_wall = column
      content.clear()
      column += 1
    } else {
      content.add(symbol)
      column += unicode.display_width(symbol)
    }
  }

  if not is_border(content) { fail outside_walls(line, content) }
  Row { line, spans }
}

// Whether a line that begins with this character belongs to a drawing.
pub fn starts_row(first: Char) -> Bool { first is '|' | '+' | '-' | '=' or is_box_drawing(first) }

// The shape of a line that has no spans.
pub fn shape_without_text(text: Str) -> Shape {
  pieces = unicode.split_where(text, is_upright)
  if not pieces.any(has_stroke) { :blank_cells } else if pieces.size > 1 { :divider } else { :edge }
}

// A lone dash with space beside it, as in | - |, stands for a blank.
fn has_stroke(piece: Str) -> Bool {
  piece.chars.any(is_horizontal)
    and (piece.char_count() == 1 or unicode.trim(piece).char_count() > 1)
}

// A wall that shares a symbol with another character isn't cut at, though it still looks like one.
fn text_of_span(line: Int, content: Str) -> Text {
  claim if succeeds { not result.chars.any(is_wall_char) }

  text = unicode.trim(content)
  if text.chars.any(is_wall_char) {
    fail Mistake(
      line,
      "a wall has an accent or an invisible character joined to it, so type it again",
    )
  }

  text
}

fn outside_walls(line: Int, content: Str) -> Mistake {
  Mistake(line, "'{unicode.trim(content)}' needs a | on each side")
}

// A + is a corner only where it touches a border, so that a machine can be called DS920+.
fn is_wall(symbols: [Str], at: Size) -> Bool {
  if symbols[at] == "+" {
    return [at - 1, at + 1].any(beside => symbols.get(beside) is some("-" | "="))
  }

  symbols[at].chars.all(is_wall_char)
}

fn is_wall_char(char: Char) -> Bool {
  char == '|' or (is_box_drawing(char) and not is_horizontal(char))
}

// The colon is for the rule under the first row of a Markdown table.
fn is_border(text: Str) -> Bool {
  text.chars.all(char => char.is_space() or char == ':' or is_horizontal(char))
}

fn is_box_drawing(char: Char) -> Bool { char is '\u{2500}'..='\u{257f}' }

fn is_upright(char: Char) -> Bool {
  char is '|' | '│' | '┃' | '║' | '┆' | '┇' | '┊' | '┋' | '╎' | '╏'
}

fn is_horizontal(char: Char) -> Bool {
  char is '-' | '=' | '─' | '━' | '═' | '┄' | '┅' | '┈' | '┉' | '╌' | '╍'
}
