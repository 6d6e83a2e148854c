// One village's supply over a day: its ration, its patience, and what it has gone without.
import ./island { Place }
import ./refusal { Refusal }

pub const least_share = 50
pub const full_share = 100
const patience_minutes = 60

// The percentage of what it wants that a village may use.
pub type Share = Int where least_share <= it <= full_share

pub type Supply {
  pub readonly place: Place,
  pub readonly share: Share = full_share,
  pub readonly rationed_minutes: Int = 0,  // that it began both rationed and lit
  pub readonly dark_minutes: Int = 0,
  pub readonly short_kw_minutes: Int = 0,
}

pub fn Supply.new(place: Place) -> Supply { Supply { place } }

pub fn Supply.is_rationed(self) -> Bool { @share < full_share }

pub fn Supply.minutes_left(self) -> Int { patience_minutes - @rationed_minutes }

pub fn Supply.ration(edit self, share: Share) {
  if share == @share { fail Refusal.already_at(@place, share) }
  if @minutes_left() == 0 { fail Refusal.had_enough(@place) }
  @share = share
}

// What the village uses, if it has light.
pub fn Supply.allowed_kw(self, wanted_kw: u16) -> u16 { u16(Int(wanted_kw) * @share / 100) }

// What it wants and doesn't get.
pub fn Supply.short_kw(self, wanted_kw: u16, is_lit: Bool) -> Int {
  if is_lit { wanted_kw - @allowed_kw(wanted_kw) } else { wanted_kw }
}

// Returns true if that minute used up its patience, which ends the ration.
pub fn Supply.pass_minute(edit self, wanted_kw: u16, is_lit: Bool) -> Bool {
  @short_kw_minutes += @short_kw(wanted_kw, is_lit)
  if not is_lit { @dark_minutes += 1 }
  if not is_lit or not @is_rationed() { return false }
  @rationed_minutes += 1
  if @minutes_left() > 0 { return false }
  @share = full_share
  true
}
