// One village's supply over a day.
import ./island { Place }
import ./refusal { Refusal }

pub const least_share = 50
pub const full_share = 100

// The percentage of what it wants that a village may use.
pub type Share = Int where least_share <= it <= full_share

pub type Supply { pub readonly place: Place, pub readonly share: Share = full_share }

pub fn Supply.new(place: Place) -> Supply { Supply { place } }

pub fn Supply.ration(edit self, share: Share) {
  if share == @share { fail Refusal.already_at(@place, share) }
  @share = share
}

// What the village uses, if it has light.
pub fn Supply.allowed_kw(self, wanted_kw: u16) -> u16 { u16(Int(wanted_kw) * @share / 100) }

// What it wants and doesn't get.
pub fn Supply.short_kw(self, wanted_kw: u16, is_lit: Bool) -> Int {
  if is_lit { wanted_kw - @allowed_kw(wanted_kw) } else { wanted_kw }
}
