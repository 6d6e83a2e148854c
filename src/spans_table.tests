// Reads back what `spans` shows, for the tests that check it or compare something with it.
import ./island { Span }

pub data SpanRow {
  code: Text,
  wind: Int,
  wear: Int,
  salt: Int,
  kw: Int,
  limit: Int,
  load: Int,
  peak: Int,
  heat: Int,
  status: Text,
}

pub fn number_in(cell: Str) -> Int { cell.to_int() else panic("that's no number") }

pub fn percent_in(cell: Str) -> Int {
  number_in(cell.strip_suffix("%") else panic("that's no percentage"))
}

// The text may have other lines too, such as the radio's.
pub fn span_rows(text: Str) -> List<SpanRow> {
  var rows = List<SpanRow>()
  for line in text.lines() {
    cells = line.words().list()
    [code, "valley" | "coast" | "ridge", wind, wear, salt, kw, limit, load, peak, heat, ..] =
      cells else continue
    rows.push(SpanRow {
      code,
      wind: number_in(wind),
      wear: percent_in(wear),
      salt: percent_in(salt),
      kw: number_in(kw),
      limit: number_in(limit),
      load: percent_in(load),
      peak: percent_in(peak),
      heat: percent_in(heat),
      status: cells[10..].join(" "),
    })
  }

  expect rows.map(row => row.code) == Span.all.map(span => span.code())
  rows
}

pub fn span_row(text: Str, code: Str) -> SpanRow {
  span_rows(text).first_where(row => row.code == code) else panic("there's no such span")
}
