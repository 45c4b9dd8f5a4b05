// What a user has declared, and the questions that they can ask of it.

import ./expr { Expr }
import ./formula
import ./quantities { Quantities }
import ./signs { Signs }
import ./world { World }

pub type Facts { quantities: Quantities }

// Why a declaration or a question was turned down. The facts are then as they were.
pub type Refusal = bad_name(Text) | already_declared(Text) | not_declared(Text)

pub Refusal is Shown {
  fn text(self) -> Text {
    match self {
      :bad_name(name) => "\"{name}\" isn't a name: use letters, digits and _, and no digit first"
      :already_declared(name) => "{name} is already declared"
      :not_declared(name) => "{name} isn't declared"
    }
  }
}

// What the facts say about an expression.
pub data Assessment {
  // The signs that couldn't be ruled out.
  signs: Signs,
}

pub fn Facts.new() -> Facts { Facts { quantities: Quantities {} } }

// Declares a quantity and the signs that it may have, and returns it as an expression.
pub fn Facts.declare(edit self, name: Str, signs: Signs) -> Expr fails Refusal {
  claim if fails { identical(self, old self) }

  if not formula.is_name(name) { fail :bad_name(name) }
  if @quantities.declared.has(name) { fail :already_declared(name) }

  @quantities.declared[name] = signs
  expr.quantity(name)
}

// Works out which way an expression goes.
pub fn Facts.assess(self, expression: Expr) -> Assessment fails Refusal {
  claim if succeeds {
    every world: World {
      if @quantities.allow(world) { result.signs.allows(expression.value(world)) }
    }
  }

  @check_declared(expression)
  Assessment { signs: @quantities.sum_signs(expression.sum) }
}

fn Facts.check_declared(self, expression: Expr) fails Refusal {
  for product, _ in expression.sum.terms {
    for name in product.names {
      if not @quantities.declared.has(name) { fail :not_declared(name) }
    }
  }
}
