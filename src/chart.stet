// Draws the island in plain ASCII, to fit 80 columns.
import ./island { Place, Span }
import ./line { Line }
import ./shift { Shift }

const width = 78
const height = 13

pub const legend = "*Lit*  ~Rationed~  (dark)  [GENERATOR]  Spans show load, and heat up over 100%."

pub fn draw(shift: Shift) -> Text {
  flowing = shift.power()
  var rows = List.filled(height, List.filled(width, u8(' ')))
  for span in Span.all {
    draw_span(edit rows, shift.line(span), flowing.load_kw(span))
  }

  for place in Place.all {
    label = place_label(shift, place, flowing.lit.has(place))
    write_centered(edit rows[y_of(place)], x_of(place), label)
  }

  rows.map(row => row.trim_end().utf8_lossy()).join("\n")
}

fn x_of(place: Place) -> Int { 6 + 21 * place.column }

fn y_of(place: Place) -> Int { 4 * place.row }

fn place_label(shift: Shift, place: Place, is_lit: Bool) -> Text {
  if place.is_generator { return "[{place.name.upper_ascii()}]" }
  if not is_lit { return "({place.name})" }
  if shift.supply(place).is_rationed() { "~{place.title}~" } else { "*{place.title}*" }
}

fn span_label(line: Line, load_kw: Int) -> Text {
  if line.workers.size > 0 { return "crew" }
  if line.is_snapped { return "SNAP" }
  if not line.is_on { return "off" }
  percent = line.load_percent(load_kw)
  if percent > 100 { "!{percent}%!" } else { "{percent}%" }
}

// Every span runs along a row or a column.
fn draw_span(edit rows: List<List<u8>>, line: Line, load_kw: Int) {
  (from_x, to_x) = (x_of(line.span.from), x_of(line.span.to))
  (from_y, to_y) = (y_of(line.span.from), y_of(line.span.to))
  wire: u8 = if not line.is_on { '.' } else if from_y == to_y { '-' } else { '|' }
  for y in min(from_y, to_y)..=max(from_y, to_y) {
    for x in min(from_x, to_x)..=max(from_x, to_x) { rows[y][x] = wire }
  }

  write_centered(edit rows[(from_y + to_y) / 2], (from_x + to_x) / 2, span_label(line, load_kw))
}

fn write_centered(edit row: List<u8>, x: Int, label: Str) {
  for at, byte in label.bytes { row[x - label.size / 2 + at] = byte }
}
