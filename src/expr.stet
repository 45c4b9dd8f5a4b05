// The expressions that a user builds.

import big { Integer }
import ./polynomial { Polynomial }
import ./product { Product }
import ./sum { Sum }
import ./world { World }

// A sum or product of quantities and whole numbers. It's multiplied out as it's built, and like
// terms cancel then. No term is ever dropped for being small.
pub type Expr { internal readonly top: Polynomial }

internal spec fn Expr.value(self, world: World) -> Int { @top.value(world) }

// What the expression stands for as a side of a comparison. Each name stands for its quantity's
// size, and a minus on all of it is ignored.
internal spec fn Expr.size(self, world: World) -> Int { @value(world.sizes()).abs() }

internal fn of(take sum: Sum) -> Expr { Expr { top: Polynomial { sum } } }

internal fn quantity(name: Str) -> Expr {
  claim every world: World {
    result.value(world) == world.numerator(name) * world.scale(1)
  }

  of(Sum.of(Product.of(name)))
}

pub fn number(n: Integer) -> Expr {
  claim every world: World { result.value(world) == n.value() * world.one() }

  of(Sum.of(Product.one(), n))
}

// Whether every term has canceled.
pub fn Expr.is_zero(self) -> Bool { @top.is_zero() }

pub fn Expr.plus(take self, other: Expr) -> Expr {
  claim every world: World {
    result.value(world) == (old self).value(world) + other.value(world)
  }

  Expr { top: @top.plus(other.top) }
}

pub fn Expr.minus(take self, other: Expr) -> Expr {
  claim every world: World {
    result.value(world) == (old self).value(world) - other.value(world)
  }

  claim if (old self).top.sum == other.top.sum { result.is_zero() }

  Expr { top: @top.minus(other.top) }
}

pub fn Expr.times(self, other: Expr) -> Expr {
  claim every world: World {
    result.value(world) * world.one() == @value(world) * other.value(world)
  }

  Expr { top: @top.times(other.top) }
}

pub fn Expr.negated(self) -> Expr {
  claim every world: World { result.value(world) == -@value(world) }

  Expr { top: @top.negated() }
}

// The terms that are left after canceling, in a form that `parse` reads back.
pub Expr is Shown {
  fn text(self) -> Text { "{@top.sum}" }
}
