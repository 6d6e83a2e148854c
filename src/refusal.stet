// Why an order can't be carried out, in the words that the player sees.

pub type Refusal =
  | only_watching
  | not_started
  | already_started
  | seat_taken(holder: Text)
  | not_your_job(holder: Text)
  | already_on
  | already_off
  | locked_out(workers: List<Text>)
  | snapped
  | span_is_live
  | not_aircrew
  | no_fuel(minutes: Int)
  | already_there

pub fn Refusal.reason(self) -> Text {
  match self {
    :only_watching => "you're only watching, so take a role first"
    :not_started => "the shift hasn't begun, so type start when the crew is ready"
    :already_started => "the shift has already begun"
    :seat_taken(holder) => "{holder} has that seat"
    :not_your_job(holder) => "that's {holder}'s job, so ask them"
    :already_on => "that span is already on"
    :already_off => "that span is already off"
    :locked_out(workers) => "that span is locked out, with {workers.join(" and ")} attached"
    :snapped => "that span has snapped, and has to be mended first"
    :span_is_live => "that span is live, so have it switched off first"
    :not_aircrew => "you have no helicopter"
    :no_fuel(minutes) => "the tank is dry, and the fuel truck is {minutes} min away"
    :already_there => "you're already there"
  }
}
