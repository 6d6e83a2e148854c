// The island of Skerrow: twelve villages, two generators, and the spans between them.
//
//         A --- B --- C
//         |     |     |
//   D --- E    (T)--- F
//   |     |     |     |
//   G --- H --- I --- J
//   |           |
//  (P)--- K --- L

// Every name has its own initial. Columns run east and rows run south. `peak_kw` is what a village
// wants at the height of the evening. The views and the radio rely on the alphabetical order.
pub table Place | title: Str  | column: Int | row: Int | peak_kw: Int | is_generator: Bool {
  aldwick       | "Aldwick"   | 1           | 0        | 300          | false
  brindle       | "Brindle"   | 2           | 0        | 420          | false
  corrie        | "Corrie"    | 3           | 0        | 240          | false
  dunlin        | "Dunlin"    | 0           | 1        | 360          | false
  eskby         | "Eskby"     | 1           | 1        | 480          | false
  fellside      | "Fellside"  | 3           | 1        | 380          | false
  gannet        | "Gannet"    | 0           | 2        | 440          | false
  highcairn     | "Highcairn" | 1           | 2        | 260          | false
  ironwell      | "Ironwell"  | 2           | 2        | 600          | false
  juniper       | "Juniper"   | 3           | 2        | 340          | false
  kelpie        | "Kelpie"    | 1           | 3        | 400          | false
  lantern       | "Lantern"   | 2           | 3        | 520          | false
  port          | "Port"      | 0           | 3        | 0            | true
  tarn          | "Tarn"      | 2           | 1        | 0            | true
}

pub type Village = Place where not it.is_generator

// How much of the island's wind reaches a span, and how much salt settles on it.
pub table Terrain | wind_percent: Int | salt_per_hour: Int {
  valley          | 60                | 2
  coast           | 100               | 10
  ridge           | 130               | 4
}

// A span is named for its ends. `rating_kw` is what it can carry without heating, when it's sound.
pub table Span | from: Place | to: Place  | terrain: Terrain | resistance: Int | rating_kw: Int {
  ab           | :aldwick    | :brindle   | :coast           | 4               | 800
  ae           | :aldwick    | :eskby     | :ridge           | 4               | 500
  bc           | :brindle    | :corrie    | :coast           | 5               | 500
  bt           | :brindle    | :tarn      | :valley          | 2               | 1400
  cf           | :corrie     | :fellside  | :coast           | 4               | 600
  de           | :dunlin     | :eskby     | :ridge           | 5               | 400
  dg           | :dunlin     | :gannet    | :coast           | 3               | 600
  eh           | :eskby      | :highcairn | :ridge           | 5               | 500
  fj           | :fellside   | :juniper   | :coast           | 4               | 800
  ft           | :fellside   | :tarn      | :valley          | 2               | 1300
  gh           | :gannet     | :highcairn | :valley          | 4               | 500
  gp           | :gannet     | :port      | :coast           | 2               | 1400
  hi           | :highcairn  | :ironwell  | :ridge           | 5               | 600
  ij           | :ironwell   | :juniper   | :valley          | 5               | 400
  il           | :ironwell   | :lantern   | :valley          | 4               | 600
  it           | :ironwell   | :tarn      | :ridge           | 2               | 1500
  kl           | :kelpie     | :lantern   | :coast           | 4               | 700
  kp           | :kelpie     | :port      | :coast           | 2               | 1100
}

// The villages come before the generators, so each has the same position here as in `Place.all`.
pub const villages: List<Village> = Place.all.filter_map(place => Village.of(place))

pub const place_count = Place.all.size
pub const village_count = villages.size
pub const span_count = Span.all.size

pub fn titles(places: [Place]) -> Text { places.map(place => place.title).join(", ") }

pub fn Span.code(self) -> Text { @name.upper_ascii() }

pub fn Span.touches(self, place: Place) -> Bool { @from == place or @to == place }

pub fn Span.other_end(self, place: Place) -> Place {
  if @from == place { @to } else { @from }
}

// Takes a lower-case name, or any start of one.
pub fn find_place(word: Str) -> Place? {
  if word.is_empty() { return none }
  Place.all.first_where(place => place.name.starts_with(word))
}

pub fn find_village(word: Str) -> Village? { Village.of(try find_place(word)) }

// Takes the lower-case initials of its ends, in either order.
pub fn find_span(word: Str) -> Span? {
  Span.all.first_where(span => span.name == word or span.name.bytes.reversed() == word.bytes)
}
