// The reasons for which the desk turns down what the operator has entered.

pub type Refusal = no_weight | not_lighter(before: Int, after: Int) | trailer_too_heavy(fall: Int)

pub fn Refusal.message(self) -> Text {
  match self {
    :no_weight => "A truck can't weigh nothing."
    :not_lighter(before, after) =>
      "{after.with_commas()} kg isn't lighter than the {before.with_commas()} kg before it."
    :trailer_too_heavy(fall) =>
      "The truck lost {fall.with_commas()} kg there, and the trailer has to be less than that."
  }
}
