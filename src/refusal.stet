// The reasons for which the desk turns down what the operator has entered.
import time { Date }

pub type Refusal =
  | no_weight
  | not_lighter(before: Int, after: Int)
  | trailer_too_heavy(fall: Int)
  | empty_weight_expired(good_through: Date)
  | empty_weight_from_future(weighed_on: Date)
  | empty_weight_doubtful
  | not_above_empty_weight(stored: Int)
  | ends_on_stored_weight
  | trailer_needs_scale
  | no_material_there
  | nothing_tipped
  | out_of_sequence(number: Int)
  | not_open
  | not_as_open
  | already_open(vehicle: Text)
  | no_empty_weight
  | empty_weight_changed
  | too_light
  | not_whole
  | not_a_vehicle
  | not_a_weight
  | not_printable
  | no_such_ticket(number: Int)
  | already_void(replaced_by: Int)
  | nothing_corrected
  | no_reason
  | times_changed
  | not_a_code
  | no_such_account(code: Text)
  | over_limit(code: Text, balance: Text, limit: Text)
  | not_an_amount
  | receipt_out_of_sequence(number: Int)
  | wrong_balance
  | no_such_receipt(number: Int)
  | is_a_reversal
  | already_reversed(by_receipt: Int)
  | not_as_paid
  | no_reason_to_reverse
  | void_so_not_switched(replaced_by: Int)
  | not_cash_or_card(way: Text)
  | correction_open
  | paid_earlier(paid: Date, reached: Date)
  | not_a_switch

pub fn Refusal.message(self) -> Text {
  match self {
    :no_weight => "A truck can't weigh nothing."
    :not_lighter(before, after) =>
      "{after.with_commas()} kg isn't lighter than the {before.with_commas()} kg before it."
    :trailer_too_heavy(fall) =>
      "The truck lost {fall.with_commas()} kg there, and the trailer has to be less than that."
    :empty_weight_expired(good_through) =>
      "The stored empty weight expired after {good_through}. Weigh the truck."
    :empty_weight_from_future(weighed_on) =>
      "The stored empty weight is dated {weighed_on}. Check the clock, or weigh the truck."
    :empty_weight_doubtful => "The stored empty weight is doubtful. Weigh the truck."
    :not_above_empty_weight(stored) =>
      "The truck is no heavier than its stored empty weight of {stored.with_commas()} kg. Weigh it."
    :ends_on_stored_weight =>
      "This ticket ends on a stored empty weight. Reweigh or remove that line first."
    :trailer_needs_scale => "A truck that drops a trailer has to be weighed out."
    :no_material_there => "That line has no material."
    :nothing_tipped => "Nothing has been tipped. If the truck was turned away, discard the ticket."
    :out_of_sequence(number) => "Ticket {number} is out of sequence."
    :not_open => "That ticket isn't open."
    :not_as_open => "That doesn't match the open ticket."
    :already_open(vehicle) => "{vehicle} already has an open ticket."
    :no_empty_weight => "This truck has no stored empty weight. Weigh it."
    :empty_weight_changed =>
      "The stored empty weight has changed. Remove the last line, and enter it again."
    :too_light => "The truck is lighter than its stored empty weight."
    :not_whole => "An empty weight can't be stored from a truck that has dropped a trailer."
    :not_a_vehicle => "A vehicle number needs a letter or a digit."
    :not_a_weight => "Type whole kilograms, up to six digits, with no punctuation."
    :not_printable => "That has a character that can't be printed."
    :no_such_ticket(number) => "There's no ticket {number}."
    :already_void(replaced_by) => "That ticket is void. Correct its replacement, {replaced_by}."
    :nothing_corrected => "Nothing differs from the original ticket."
    :no_reason => "A correction needs a reason."
    :times_changed => "A correction can't change when the truck arrived or left."
    :not_a_code => "An account's code needs a letter or a digit."
    :no_such_account(code) => "{code} isn't an account in site.json. Choose another way to pay."
    :over_limit(code, balance, limit) =>
      "{code}'s balance is {balance}, and this would take it above its limit of {limit}."
    :not_an_amount => "Type an amount from 0.01 to 999,999.99, with two decimals at most."
    :receipt_out_of_sequence(number) => "Receipt {number} is out of sequence."
    :wrong_balance => "That receipt doesn't have its account's balance."
    :no_such_receipt(number) => "There's no receipt {number}."
    :is_a_reversal => "A reversal can't be reversed. Enter the payment again."
    :already_reversed(by_receipt) => "That payment has been reversed, by receipt {by_receipt}."
    :not_as_paid => "A reversal has to match its payment."
    :no_reason_to_reverse => "A reversal needs a reason."
    :void_so_not_switched(replaced_by) =>
      "That ticket is void, so it can't be switched. Its replacement is {replaced_by}."
    :not_cash_or_card(way) => "Only cash and card can be switched, and that ticket says \"{way}\"."
    :correction_open => "That ticket has a correction open. Close or discard it on screen 1."
    :paid_earlier(paid, reached) =>
      "That ticket was paid on {paid}, and the takings have reached {reached}. "
        + "A switch can't change an earlier day's takings."
    :not_a_switch => "A switch can only change cash to card, or card to cash."
  }
}
