// Why an order can't be carried out, in the words that the player sees.
import ./island { Village }
import ./left_out

pub type Refusal =
  | only_watching
  | not_started
  | already_started
  | seat_taken(holder: Text)
  | not_your_job(holder: Text)
  | already_on
  | already_off
  | locked_out(workers: List<Text>)
  | snapped
  | span_is_live
  | already_at(village: Village, share: Int)
  | had_enough(village: Village)
  | island_already_at(share: Int, left_out: List<Village>)
  | island_had_enough
  | not_aircrew
  | no_fuel(minutes: Int)
  | already_there
  | in_the_air
  | not_at_port
  | not_a_worker
  | not_hovering
  | too_windy(knots: Int, limit: Int)
  | not_attached
  | still_attached
  | nobody_overhead
  | nobody_below

pub fn Refusal.reply(self) -> Text { "No: {@reason()}" }

fn Refusal.reason(self) -> Text {
  match self {
    :only_watching => "you're only watching, so take a role first."
    :not_started => "the shift hasn't begun, so type start when the crew is ready."
    :already_started => "the shift has already begun."
    :seat_taken(holder) => "{holder} has that seat."
    :not_your_job(holder) => "that's {holder}'s job, so ask them."
    :already_on => "that span is already on."
    :already_off => "that span is already off."
    :locked_out(workers) => "that span is locked out, with {workers.join(" and ")} attached."
    :snapped => "that span has snapped, and has to be mended first."
    :span_is_live => "that span is live, so have it switched off first."
    :already_at(village, share) => "{village.title} is already at {share}%."
    :had_enough(village) => "{village.title} has had enough for today."
    :island_already_at(share, villages) =>
      left_out.with_note("the island is already at {share}%.", villages)
    :island_had_enough => "the island has had enough for today."
    :not_aircrew => "you have no helicopter."
    :no_fuel(minutes) => "the tank is dry, and the fuel truck is {minutes} min away."
    :already_there => "you're already there."
    :in_the_air => "that helicopter is in the air, so wait for it to land or name another."
    :not_at_port => "a worker changes roles only on the ground at the Port."
    :not_a_worker => "only a worker can do that."
    :not_hovering => "your helicopter isn't hovering at a span."
    :too_windy(knots, limit) => "the wind there is {knots} kt, and the winch's limit is {limit}."
    :not_attached => "you aren't attached to a span."
    :still_attached => "you're still attached to a span."
    :nobody_overhead => "no helicopter is hovering here to pick you up."
    :nobody_below => "nobody is attached to this span."
  }
}
