# rough

Early in a design, you may know that one effect is positive, another is negative and a third is too
small to matter, without having a figure for any of them. This Stet package lets a program reason from
just that. You declare the quantities, their signs and how their sizes compare, and then ask about a
formula. The answer says which way the result goes and which terms matter, or what you'd have to find
out to settle it.

It gives a definite sign only when your facts force one, and it tells you if that leans on something
being negligible. It's for tools that check a first sketch of a budget, a circuit or a machine.

## A first program
This asks whether a product will make a profit, and asks again once more is known.

```
import scope/rough { Facts }

fn main() {
  var facts = Facts.new()
  sales = facts.declare("sales", :positive)
  costs = facts.declare("costs", :positive)
  fees = facts.declare("fees", :positive)
  facts.negligible(fees, beside: sales)

  profit = rough.parse("sales - costs - fees")
  Console.print("{facts.assess(profit)}\n")

  // We then learn that sales are more than twice the costs.
  facts.larger(sales, than: costs.times(rough.number(2)))
  Console.print("{facts.assess(profit)}")
}
```

It prints this:

```
sign: positive, negative or zero
kept: sales - costs
set aside: -fees, as fees is negligible beside sales
open: sales against costs
to settle: Which is larger in size, sales or |costs| + |fees|?

sign: positive
relies on: fees is negligible beside sales
margin: a ratio above 2 is enough
kept: sales - costs
set aside: -fees, as fees is negligible beside sales
```

To run it, make a project and add the package to it, where DIR is the path of this folder.

```
stet new profit tool empty
cd profit
stet add DIR scope/rough
```

Then put the program in src/main.stet, and run `stet run`.

The demo is a longer example, about whether a box of electronics will warm up. Run it from this folder
with `stet run demo/main.stet`.

## Declaring facts
| Call | What it says |
|-|-|
| `declare(name, signs)` | There's a quantity with these possible signs. It returns that as an `Expr`. |
| `narrow(name, signs)` | More is now known about its sign. |
| `larger(a, than: b)` | `a` is greater in size than `b`. |
| `negligible(a, beside: b)` | No multiple of `a` reaches the size of `b`. |
| `same_size(a, b)` | Their sizes are exactly equal. |

The signs are `:positive`, `:negative`, `:zero`, `:nonnegative`, `:nonpositive`, `:nonzero` and
`:unknown`. A name has letters of any script, digits and underscores, doesn't begin with a digit, and is
declared once.

Comparisons are of sizes, whatever the signs. Each side may be a quantity, a number, a product, or a sum
or ratio of those. To say that `e` is tiny, make it negligible beside `rough.number(1)`.

A call that's turned down fails with a `Refusal`, and changes nothing. A comparison is refused if it goes
in a circle, as `b` larger than `a` does after `a` larger than `b`. The refusal then lists the
comparisons in the circle.

## Asking about a formula
Build an `Expr` with `plus`, `minus`, `times`, `divided_by`, `power`, `negated` and `rough.number`, or
read one from text with `rough.parse`. Like terms cancel at once, and small ones are never dropped
from it. `facts.assess(expr)` returns these:

| Field | What it holds |
|-|-|
| `signs` | The signs that couldn't be ruled out. `is_definite()` says whether there's just one. |
| `doubtful_divisors` | The divisors that may be zero. |
| `relies_on` | The declarations of negligibility that `signs` rests on, or that keep a divisor from zero. |
| `margin` | A ratio that's enough for each of those. For `a - 1000*b` it's 1000. |
| `kept`, `set_aside` | The terms that matter, and the dwarfed ones with the reason for each. |
| `rough_form` | What a ratio roughly comes to, if anything can be dropped. It has a `form`, and the negligibilities behind it in `because`. |
| `open_comparisons` | Each two kept terms that may push opposite ways, and aren't in a known order. |
| `questions` | What would settle the sign. Declare the answers, and assess again. |

## The finer points
### Sides of a comparison
Each name in a side stands for its size, so terms of opposite signs don't offset each other there. If
`fee` is 4 and `loss` is -7, the side `fee + loss` is 4 + 7, and a `gain` of 10 is smaller than it. To
show that, a side of two or more terms is printed with bars, as in "Which is larger in size, gain or
|fee| + |loss|?" An expression by itself has none, even one that a question hands back.

A side can't be 0, and neither its top nor a divisor in it may both add and subtract. A minus on all of
it is ignored. Each divisor, read as sizes, has to be known not to be zero already, or the comparison is
refused with `:may_divide_by_zero`. A comparison of ratios counts as the one made by multiplying both
sides by their bottoms. It prints as the ratios, as in "gain/(|fee| + |loss|) is larger than 1".

### How comparisons combine
Comparisons with one term on each side are multiplied together, and their numbers count exactly. If
`w` is under 2, `h` under 3 and `d` under 4, then `24 - w*h*d` is positive, and declaring `w*h*d`
larger than 24 is refused as a circle. Wherever such comparisons force the sign of one term minus
another, that sign is given.

Comparisons chain wherever a side of one prints the same as a side of another, whatever is in it. If
`a/(a + b)` is larger than `c/(c + d)`, and that's larger than `e/(e + f)`, then the first minus the
last is positive. A ring of comparisons is refused, unless all are equal sizes.

### Which terms are set aside
Signs come from all the terms, and not from `kept`. If `a` is larger than `b` and dwarfs `c`, then
`a - b - c` is still open, because `a - b` may be smaller than `c`. If `a` and `b` are the same size
they cancel, so `c` isn't set aside at all. Nor is it once it's known to outweigh `a - b`, as when
`b + c` is larger than `a`. If the sign is definite, enough is kept that assessing `kept` allows it.

Terms of known signs also cancel if they come to zero when quantities are replaced by what they're the
same size as, even inside products, powers and ratios. If `g` is the same size as `1 + r`, then
`g^3 - (1 + r)^3 + fee` keeps `fee`, however small it is. The sign may still be open.

### Ratios
`/` binds like `*`, and a decimal such as `0.9` is exact. A ratio is kept and printed as one top over
one bottom, so `1/a + 0.5/b` is `(a + 2*b)/(2*a*b)`. These lines can replace the body of `main` above.

```
var facts = Facts.new()
_ = facts.declare("A", :positive)
_ = facts.declare("b", :positive)
facts.negligible(rough.number(1), beside: rough.parse("A*b"))

Console.print("{facts.assess(rough.parse("A/(1 + A*b)"))}")
// sign: positive
// kept: A/(1 + A*b)
// roughly: 1/b, as 1 is negligible beside A*b

Console.print("{facts.assess(rough.parse("1/(A - b)"))}")
// sign: positive, negative or zero
// may divide by zero: A - b
// kept: 1/(A - b)
// open: A against b
// to settle: Which is larger in size, A or b?
```

Every divisor counts, even one that's nested or has canceled. So `1/x - 1/x` prints as 0, but is only
assessed as zero once `x` is known not to be. Until then, the questions are about that divisor. One
that's known to be zero is refused with `:divides_by_zero`.

A ratio's terms are those of its top, and each one that's set aside is over the whole bottom. The rough
form drops the dwarfed terms of both the top and the bottom, and then cancels. It leaves either whole if
the rest might nearly cancel. With `fee` negligible beside `price`, `rent/(price - cost + fee)` has no
rough form, since `price - cost` may be smaller than `fee`. No sign is worked out from a rough form.

### Powers
`^` raises anything to a whole power, and so does `expr.power(n)`. It binds tighter than `*`, `/` and
a leading minus, so `-a^2` is `-(a*a)`. A power is assessed, compared and printed as if it had been
written out in parentheses, so `(a + b)^2` prints as `a*a + 2*a*b + b*b`, and `a/b^2` is `a/(b*b)`.

```
var facts = Facts.new()
_ = facts.declare("P", :positive)
r = facts.declare("r", :positive)
facts.negligible(r, beside: rough.number(1))

found = facts.assess(rough.parse("P*(1 + r)^12 - P*(1 + 12*r)"))
Console.print("{found.signs.words}, and mostly {found.kept}")
// positive, and mostly 66*P*r*r
```

A negative power is a ratio that divides by its base, so `x^-2` is `(1/x)*(1/x)`. A power of 0 is 1,
even if its base is zero. But a divisor inside the base still counts, so `(1/x)^0` prints as 1, and has
no sign until `x` is known not to be zero.

An exponent runs from -999 to 999. Beyond that a formula can't be read, and `power` is refused with
`:exponent_out_of_range`. In a formula it's digits, with or without a minus, so `a^b`, `a^0.5`,
`a^(2)` and `a^2^3` can't be read.

## What's proved
The proofs are about quantities that are any fractions, however large or tiny. They say nothing of
irrational values, such as the one that `a` would need for `a*a` to be the same size as 2. They're
about calls that return, and assume that the package `big` does its arithmetic correctly. They start
from an `Expr`, so reading a formula and printing an answer are only tested. Where a rule is "checked
on every call", the call panics rather than break it.
- **The true sign is among those given.** That holds for any values that meet the declared signs, the
  `larger` and `same_size` comparisons, and the negligibilities in `relies_on`, by the given `margin`.
  Each of those negligibilities is one that was declared. The search for an argument isn't proved, but
  what it finds is checked on every call, and that check is proved. If the facts can't all be true and
  were accepted anyway (see Limits), any sign may be given.
- **A division by zero isn't hidden.** None of those values makes a divisor zero, unless the answer
  lists a divisor that may be. Then all three signs are left, nothing is set aside and there's no rough
  form.
- **Facts are recorded as they were given.** An accepted declaration, narrowing or comparison adds just
  what was said, and keeps all that was there before. A refused one changes nothing. A comparison is
  recorded with each name standing for its size, and with both sides multiplied by their bottoms.
- **`declare` refuses a name only if it's malformed or already declared.** Which names count as
  malformed is only tested.
- **Arithmetic is exact.** Adding, subtracting, multiplying, dividing and negating give the exact value
  wherever there is one, and forget no divisor. That a canceled factor really divides what it's taken
  from is checked on every call.
- **So is `power`,** wherever both the base and the power have a value. A power divides by zero just
  where its base does, or where the base is zero and the exponent is negative. The call is refused just
  when the exponent is beyond 999 either way. A power remembers at most two more steps than its base
  does, whatever the exponent. The memory that it takes is only measured.
- **An expression minus itself is zero.** It has no terms left, and an expression with none is assessed
  as zero, relying on nothing. If it has a divisor, it may rely on negligibility, be refused, or have a
  divisor listed and no sign.
- **Setting terms aside loses none.** The kept and the set-aside terms add up to the expression. That
  some are kept if any are set aside is checked on every call. That the right ones are set aside isn't
  proved.
- **Each reason for a set-aside term or a rough form is a negligibility that was declared.** That it's
  a good reason, and that the rough form is close, are only tested.

## What's only tested
- **Reading and printing.** Tests check that formulas, with their decimals and `^`, and `rough.number`
  are read as they're written, that answers are printed as they are, and that like terms cancel in
  whatever order their factors were multiplied.
- **Refusing circles.** The proofs would allow refusing every comparison and narrowing, or none. Drawn
  sets of claims are tried in every order, and have to be refused in all or in none. Those between single
  terms are compared with a slow model of what's possible.
- **Chains and rings.** Drawn ones of sums, products, powers and ratios are declared in shuffled orders.
  Each ring has to be refused unless it's all of equal sizes, and each chain's ends have to get their sign.
- **How many signs are ruled out.** The proof would allow ruling out none. For sums of three quantities,
  the directions are compared with those that a grid of values reaches. For one term minus another, each
  sign that the model forces has to be given. Ratios that each push the same way have to give their
  sum's sign.
- **Cutting a long search short.** Drawn cases are compared with the full search, to check that stopping
  at a counterexample loses no sign and no circle.
- **Asking no more than is needed.** A few examples check that `relies_on` and `margin` aren't needlessly
  large. Drawn facts that are true check that `assess` doesn't panic or call them contradictory.
- **Which terms are set aside.** Each has to be dwarfed by terms that don't cancel. A small term has to
  be kept when it's known to decide the result, or when the large ones cancel by equal sizes, which is
  tried on drawn replacements. `kept` has to allow a definite sign.
- **The questions.** Tests check which comparisons are open, and that true answers to the questions, as
  they're printed, lead to the true sign.
- **Rough forms.** One has to be off by only a negligible part of itself, wherever the negligibilities
  that it lists hold. Drawn ratios are tried on exact figures, some of which nearly cancel.
- **Divisors and ratios.** The proof would allow refusing or listing every divisor. Tests check that one
  is refused only if it's zero, that the right ones are listed, and that a side's divisors are checked.
  They also check which factors of a ratio are canceled, and that a comparison of ratios prints as it was
  stated.
- **Powers.** A positive or negative power has to get the same signs as it does written out in
  parentheses. Drawn powers have to have the same terms, factors and divisors as those forms, and get the
  same reports.

## Limits
- A sign may be left open that deeper algebra would settle. `(a - b)*(a - b)` is known not to be
  negative, but `a*a - 2*a*b + b*b` isn't. Even `a^3 + b^3 - 40` is open when `a` is 2 and `b` is 3.
- A power may leave more or fewer signs open than its factors do without parentheses, as `c*B^2` may
  against `c*B*B`.
- Bounds are multiplied with their numbers only to weigh one term against another. If `w` is under 2, `h`
  under 3, `d` under 4 and `x` under 1, `25 - w*h*d - x` is still left open.
- Impossible claims that need deeper algebra on sums may be accepted, such as that `2*a*b` is larger
  than `a*a + b*b`. `assess` fails with `:contradictory` only if it runs into one. So may a
  circle through a power: `(b + c)^3` is accepted as larger than `a^3`, after `a` is larger than `b + c`.
- A chain through a ratio may give no sign unless the declared signs alone show that its divisors aren't
  zero. A ring is refused either way.
- Terms aren't seen to cancel where only deeper algebra would show it, so a small one may be set aside.
  If `a^3 + a` is the same size as `b^3 + b`, then `a` and `b` are too, but no replacing shows that.
- Where equal sizes are too knotted to solve, or would multiply out beyond about `(1 + r)^200`, the terms
  are taken to cancel. Small terms are then kept that could have been set aside.
- A squared sum in a side is the square of the sum of sizes. If `fee` is 4 and `loss` is -7, the side
  `(fee + loss)^2` is 121, and not 9.
- Only 0 to 9 are digits, so `x²` is a name and not a power.
- An argument that needs numbers of about a million digits may be passed over, as after some 20 squares
  or square roots.
- A sum that divides both a top and its bottom isn't canceled, so `(a - b)/(a - b)` prints as that.
- A top or a bottom stays whole in the rough form unless adding up comparisons shows that its opposed
  terms are far enough apart.
- A power is multiplied out in full, so a large one takes as long as it would written out, and
  `(a + b + c)^999` is out of reach. Weighing a large power against a number is slow, and so is
  giving its exact size once it has been bounded.
- A formula's parentheses can nest 199 deep.
- It's meant for dozens of quantities. A sum of 50 related terms takes about 2 s, and one of 100 takes
  20 s. Products of many sums, sums of many ratios over different sums, and deeply nested divisors slow
  it down sooner, and the hardest powers take minutes and gigabytes. TIMES.md has the measurements.

## Working on the package
src/README.md says how the source fits together, and NOTES.md has the rules that it must keep. To check
a change, run `stet prove --thorough`, and then `stet test --thorough --scripts`.
