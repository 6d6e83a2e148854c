// Why an order can't be carried out, in the words that the player sees.

pub type Refusal =
  | already_on
  | already_off
  | locked_out(workers: List<Text>)
  | snapped
  | span_is_live

pub fn Refusal.reason(self) -> Text {
  match self {
    :already_on => "that span is already on"
    :already_off => "that span is already off"
    :locked_out(workers) => "that span is locked out, with {workers.join(" and ")} attached"
    :snapped => "that span has snapped, and has to be mended first"
    :span_is_live => "that span is live, so have it switched off first"
  }
}
