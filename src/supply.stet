// One village's supply over a day: its ration, its patience, and what it has gone without.
import ./island { Village }
import ./refusal { Refusal }

pub const least_share = 50
pub const full_share = 100
const patience_minutes = 60

// The percentage of what it wants that a village may use.
pub type Share = Int where least_share <= it <= full_share

pub type Supply {
  pub readonly village: Village,
  pub readonly share: Share = full_share,
  pub readonly rationed_minutes: Int = 0,  // that it began both rationed and lit
  pub readonly dark_minutes: Int = 0,
  pub readonly short_kw_minutes: Int = 0,
}
  // No village is rationed below half, or for more than 60 lit minutes.
  claim 50 <= @share <= 100 and 0 <= @rationed_minutes <= 60
  claim @share == 100 or @rationed_minutes < 60

pub fn Supply.new(village: Village) -> Supply { Supply { village } }

pub spec fn Supply.is_fresh(self) -> Bool {
  @share == 100 and @rationed_minutes == 0 and @dark_minutes == 0 and @short_kw_minutes == 0
}

pub spec fn Supply.has_counts_of(self, other: Supply) -> Bool {
  @rationed_minutes == other.rationed_minutes
    and @dark_minutes == other.dark_minutes
    and @short_kw_minutes == other.short_kw_minutes
}

pub spec fn Supply.has_patience(self) -> Bool { @rationed_minutes < 60 }

pub fn Supply.is_rationed(self) -> Bool { @share < full_share }

pub fn Supply.minutes_left(self) -> Int { patience_minutes - @rationed_minutes }

pub fn Supply.has_had_enough(self) -> Bool { @minutes_left() == 0 }

// Whether it's passed over when the island is given this share.
pub fn Supply.is_left_out(self, share: Share) -> Bool { share < full_share and @has_had_enough() }

pub fn Supply.ration(edit self, share: Share) {
  if share == @share { fail Refusal.already_at(@village, share) }
  if @has_had_enough() { fail Refusal.had_enough(@village) }
  @share = share
}

pub fn Supply.ration_with_island(edit self, share: Share) {
  if not @is_left_out(share) { @share = share }
}

// What the village uses, if it has light.
pub fn Supply.allowed_kw(self, wanted_kw: u16) -> u16 { u16(Int(wanted_kw) * @share / 100) }

// What it wants and doesn't get.
pub fn Supply.short_kw(self, wanted_kw: u16, is_lit: Bool) -> Int {
  if is_lit { wanted_kw - @allowed_kw(wanted_kw) } else { wanted_kw }
}

// The minute is counted as it began, and the share stands unless it was the 60th rationed one.
pub spec fn Supply.is_a_minute_after(self, before: Supply, is_lit: Bool, short_kw: Int) -> Bool {
  @short_kw_minutes == before.short_kw_minutes + short_kw
    and @dark_minutes == before.dark_minutes + (if is_lit { 0 } else { 1 })
    and @rationed_minutes
      == before.rationed_minutes + (if is_lit and before.share < 100 { 1 } else { 0 })
    and @share == if @rationed_minutes == 60 { 100 } else { before.share }
}

// Returns true if that minute used up its patience, which ends the ration.
pub fn Supply.pass_minute(edit self, wanted_kw: u16, is_lit: Bool) -> Bool {
  claim @is_a_minute_after(old self, is_lit, (old self).short_kw(wanted_kw, is_lit))

  @short_kw_minutes += @short_kw(wanted_kw, is_lit)
  if not is_lit { @dark_minutes += 1 }
  if not is_lit or not @is_rationed() { return false }
  @rationed_minutes += 1
  if @rationed_minutes < patience_minutes { return false }
  @share = full_share
  true
}
