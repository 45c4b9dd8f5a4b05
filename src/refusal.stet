import ./comparison { Comparison }
import ./expr { max_exponent }

// Why a declaration, a question or a power was turned down. The facts are then as they were.
pub type Refusal =
  | bad_name(Text)
  | already_declared(Text)
  | not_declared(Text)
  | not_a_size(Text)  // This side is 0, or it or this divisor in it both adds and subtracts.
  | circular(List<Comparison>)  // The comparisons in the circle, with the refused one first.
  | cannot_be_zero(Text)  // This quantity is declared zero, and a comparison needs it not to be.
  | no_sign_left(Text)  // This quantity was declared not to have any of the given signs.
  | divides_by_zero(Text)  // This divisor is known to be zero.
  | may_divide_by_zero(Text)  // This divisor is in a comparison, and may be zero.
  | contradictory  // The facts turned out to leave an expression no sign at all.
  | exponent_out_of_range

pub Refusal is Shown {
  fn text(self) -> Text {
    match self {
      :bad_name(name) => "\"{name}\" isn't a name: use letters, digits and _, and no digit first"
      :already_declared(name) => "{name} is already declared"
      :not_declared(name) => "{name} isn't declared"
      :not_a_size(side) => "{side} can't be compared: a side can't be 0, or both add and subtract"
      :circular(circle) => "circular: {circle.map(comparison => "{comparison}").join("; ")}"
      :cannot_be_zero(name) => "{name} can't both be zero and have the size that it's said to"
      :no_sign_left(name) => "{name} was declared not to have that sign"
      :divides_by_zero(divisor) => "divides by zero: {divisor}"
      :may_divide_by_zero(divisor) => "may divide by zero: {divisor}"
      :contradictory => "the facts can't all be true"
      :exponent_out_of_range => "an exponent runs from -{max_exponent} to {max_exponent}"
    }
  }
}
