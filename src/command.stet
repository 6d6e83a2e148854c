// Reads what players type.
import ./board { View }
import ./game { Order }
import ./helicopter { Craft, Destination }
import ./island { Span, Village }
import ./supply { Share, full_share, least_share }
import ./what_if { Plan }

pub const max_name_size = 16

pub type Command = order(Order) | look(View) | say(Text) | quit

// A line that isn't a command, with advice for whoever typed it.
pub data Misheard { advice: Text }

// Everyone sees a name, so it's kept to characters that can't pass for anything else.
pub fn parse_name(line: [u8]) -> Text? {
  name = (try line.utf8()).trim()
  is_plain = name.bytes.all(byte => byte.is_letter() or byte.is_digit())
  if is_plain and 1 <= name.size <= max_name_size { name.lower_ascii() } else { none }
}

pub fn parse(line: [u8]) -> Command {
  text = line.utf8() else fail Misheard { advice: "Send plain UTF-8 text." }

  // With a control character, a message could pass for someone else's, or drive their terminal.
  if text.char_list().any(char => char.is_unsafe_to_print()) {
    fail Misheard { advice: "Send plain UTF-8 text." }
  }

  lowered = text.lower_ascii()
  words = lowered.words().list()
  match words {
    ["say", _, ..] => :say(text.trim()["say".size..].trim())
    ["help"] => :look(:help)
    ["board"] => :look(:board)
    ["crew"] => :look(:crew)
    ["spans"] => :look(:spans)
    ["forecast"] => :look(:forecast)
    ["report"] => :look(:report)
    ["whatif", _, ..] => :look(:what_if(parse_plan(words[1..])))
    ["quit"] => :quit
    else => :order(parse_order(words))
  }
}

fn parse_plan(words: [Str]) -> Plan {
  var plan = Plan {}
  for word in words {
    if word.strip_prefix("all=") is some(share) {
      plan.island_share = parse_share(share)
    } else if word.cut('=') is (name, some(share)) {
      village = parse_village(name)
      plan.shares[village] = parse_share(share)
    } else {
      plan.spans.push(parse_span(word))
    }
  }

  plan
}

fn parse_order(words: [Str]) -> Order {
  match words {
    ["role", "watcher"] => :take_post(:watcher)
    ["role", "dispatcher"] => :take_post(:dispatcher)
    ["role", "pilot"] => :take_post(:pilot(:kestrel))
    ["role", "pilot", craft] => :take_post(:pilot(parse_craft(craft)))
    ["role", "worker"] => :take_post(:worker(:kestrel))
    ["role", "worker", craft] => :take_post(:worker(parse_craft(craft)))
    ["start"] => :start
    ["on", span] => :switch_on(parse_span(span))
    ["off", span] => :switch_off(parse_span(span))
    ["ration", "all", share] => :ration_island(parse_share(share))
    ["ration", village, share] => :ration(parse_village(village), parse_share(share))
    ["fly", destination] => :fly(parse_destination(destination))
    ["hoist"] => :hoist
    ["attach"] => :work(:waiting)
    ["mend"] => :work(:mending)
    ["wash"] => :work(:washing)
    ["detach"] => :detach
    else => fail Misheard { advice: "Say again? Type help for the commands." }
  }
}

fn parse_span(word: Str) -> Span {
  island.find_span(word)
    else fail Misheard { advice: "No such span. Name one by its ends' initials, such as KP." }
}

fn parse_village(word: Str) -> Village {
  island.find_village(word) else fail Misheard { advice: "No such village." }
}

fn parse_share(word: Str) -> Share {
  if word.trim_suffix("%").bytes.parse_digits(10) is some(number)
      and Share.of(number) is some(share) {
    return share
  }

  fail Misheard { advice: "A ration is {least_share} to {full_share} percent." }
}

fn parse_craft(word: Str) -> Craft {
  Craft.from_name(word)
    else fail Misheard { advice: "The helicopters are Kestrel, Osprey and Petrel." }
}

// A span comes first, so "hi" is the span and not the start of Highcairn.
fn parse_destination(word: Str) -> Destination {
  if island.find_span(word) is some(span) { return :span(span) }
  if island.find_place(word) is some(place) { return :place(place) }
  fail Misheard { advice: "Fly to a span, such as KP, or to a place, such as Port." }
}
