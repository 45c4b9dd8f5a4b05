// Arithmetic on quantities that are known only by their signs, and by which ones dwarf others.

pub module

import big { Integer }
import scan
import ./src/assessment
import ./src/comparison
import ./src/dwarfed
import ./src/expr
import ./src/facts
import ./src/formula
import ./src/questions
import ./src/refusal
import ./src/roughly
import ./src/signs

pub type Facts = facts.Facts
pub type Refusal = refusal.Refusal
pub type Assessment = assessment.Assessment
pub type SetAside = dwarfed.SetAside
pub type RoughForm = roughly.RoughForm
pub type Pair = questions.Pair
pub type Question = questions.Question
pub type Comparison = comparison.Comparison
pub type Relation = comparison.Relation
pub type Signs = signs.Signs
pub type Expr = expr.Expr

// Returns a whole number as an expression.
pub fn number(n: Int) -> Expr { expr.number(Integer.from_int(n)) }

// Reads a formula made of names, whole numbers, decimals, +, -, *, /, ^ and parentheses.
pub fn parse(text: Str) -> Expr fails scan.ParseError | TooDeep { formula.parse(text) }
