// Cuts one line of a drawing at its walls.
import unicode
import ./mark {
  Mark, has_text, has_unclear_plus, is_bare_border, is_set_in_border, is_wall_char, marks_of,
}
import ./mistake { Mistake }

// The text between two walls. Walls are placed by screen column, so that what lines up for the
// person drawing lines up here too. `name` is the text without any border that it's set in.
pub data Span { left: Int, right: Int, text: Text, name: Text }

// Spans that are blank or only hold a border are left out. There's a mark for each screen column.
pub type Row {
  pub readonly line: Int,
  pub readonly spans: List<Span>,
  pub readonly marks: List<Mark>,
}
  claim are_side_by_side(@spans)
  claim every span in @spans {
    not span.text.chars.any(is_wall_char) and not span.name.chars.any(is_wall_char)
  }

// Whether the spans run from left to right and don't overlap, so that no column is in two of them.
pub spec fn are_side_by_side(spans: [Span]) -> Bool {
  every at, span in spans {
    span.left < span.right and every earlier in 0..at { spans[earlier].right <= span.left }
  }
}

pub fn Row.parse(line: Int, text: Str) -> Row {
  if text.trim_end().has('\t') {
    fail Mistake(line, "use spaces in the drawing, since a tab has no fixed width")
  }

  symbols = unicode.graphemes(text).list()
  marks = marks_of(symbols)
  var spans = List<Span>(), columns = List<Mark>(), start: Size = 0
  var last_wall: Int? = none
  for at, mark in marks {
    invariant if last_wall is some(wall) {
      wall < columns.size and every span in spans { span.right <= wall }
    } else {
      spans.is_empty()
    }

    if mark.is_wall {
      if has_text(marks[start..at]) {
        content = symbols[start..at].join("")
        left = last_wall else fail outside_walls(line, content, marks)
        name = without_border(symbols[start..at], marks[start..at]).join("")
        spans.push(Span {
          left,
          right: columns.size,
          text: text_of_span(line, content),
          name: text_of_span(line, name),
        })
      }

      last_wall = columns.size
      start = at + 1
      columns.push(mark)
    } else {
      columns.grow_by(unicode.display_width(symbols[at]), mark)
    }
  }

  if has_text(marks[start..]) { fail outside_walls(line, symbols[start..].join(""), marks) }
  Row { line, spans, marks: columns }
}

// Whether any span reaches in between walls at these screen columns.
pub fn Row.has_text_between(self, left: Int, right: Int) -> Bool {
  @spans.get(@spans.partition_point(span => span.right <= left)) is some(next) and next.left < right
}

// A label can't have a + in it, so only a row of names needs this check.
pub fn Row.check_corners(self) {
  if has_unclear_plus(@marks) { fail unclear_plus(@line) }
}

pub type Shape = text | blank_cells | border

pub fn Row.shape(self) -> Shape {
  if not @spans.is_empty() { return :text }
  if @marks.split_where(mark => mark is :upright).any(is_bare_border) {
    :border
  } else {
    :blank_cells
  }
}

fn without_border(symbols: [Str], marks: [Mark]) -> [Str] {
  if not is_set_in_border(marks) { return symbols }

  first = marks.find_where(mark => mark is not :stroke) else panic("a span has text")
  last = marks.find_last_where(mark => mark is not :stroke) else panic("a span has text")
  symbols[first..=last]
}

// A wall that shares a symbol with another character isn't cut at, though it still looks like one.
fn text_of_span(line: Int, content: Str) -> Text {
  claim if succeeds { not result.chars.any(is_wall_char) }

  text = unicode.trim(content)
  if text.chars.any(is_wall_char) {
    fail Mistake(
      line,
      "a wall has an accent or an invisible character joined to it, so type it again",
    )
  }

  text
}

// In +-- a+-b --+, text is only left outside because the middle + was taken for a corner.
fn outside_walls(line: Int, content: Str, marks: [Mark]) -> Mistake {
  if has_unclear_plus(marks) { return unclear_plus(line) }
  Mistake(line, "'{unicode.trim(content)}' needs a | on each side")
}

fn unclear_plus(line: Int) -> Mistake {
  Mistake(line, "a + here could be a corner or part of a name, so draw the name as in | a+b |")
}
