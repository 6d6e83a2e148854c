// How the radio, a refusal and whatif name the villages that the island's share leaves out.
import ./island { Village, titles }

pub fn note(villages: [Village]) -> Text? {
  if villages.is_empty() { return none }
  "Left out, having had enough: {titles(villages)}."
}

pub fn with_note(sentence: Str, villages: [Village]) -> Text {
  if note(villages) is some(ending) { "{sentence} {ending}" } else { sentence }
}
