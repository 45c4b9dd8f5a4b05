# rough

Arithmetic on quantities that are known only by their signs, and by which ones dwarf others. It says
which way a result goes, or what would settle it.

Add the package with `stet add DIR scope/rough`, where DIR is this folder.

```
import scope/rough { Facts }

fn main() {
  var facts = Facts.new()
  gain = facts.declare("gain", :positive)
  loss = facts.declare("loss", :negative)
  noise = facts.declare("noise", :unknown)
  facts.negligible(noise, beside: gain)

  Console.print("{facts.assess(gain.plus(noise))}")
  // sign: positive
  // relies on: noise is negligible beside gain
  // margin: a ratio above 1 is enough
  // kept: gain
  // set aside: noise, as noise is negligible beside gain

  for question in facts.assess(gain.plus(loss)).questions { Console.print("{question}") }
  // Which is larger in size, gain or loss?

  facts.larger(loss, than: gain)
  Console.print(facts.assess(rough.parse("(gain + loss) * gain")).signs.words)
  // negative
}
```

demo/main.stet is a longer example.

## Declaring facts
| Call | What it says |
|-|-|
| `declare(name, signs)` | There's a quantity with these possible signs. It returns that as an `Expr`. |
| `narrow(name, signs)` | More is now known about its sign. |
| `larger(a, than: b)` | `a` is greater in size than `b`. |
| `negligible(a, beside: b)` | No multiple of `a` reaches the size of `b`. |
| `same_size(a, b)` | Their sizes are exactly equal. |

The signs are `:positive`, `:negative`, `:zero`, `:nonnegative`, `:nonpositive`, `:nonzero` and
`:unknown`. Comparisons are of sizes, whatever the signs. A side may be a quantity, a number, a
product, or a sum or ratio of those, in which each name stands for its size. To say that `e` is tiny,
make it negligible beside `rough.number(1)`.

So terms of opposite signs don't offset each other in a side. If `fee` is 4 and `loss` is -7, the side
`fee + loss` is 4 + 7, and a `gain` of 10 is smaller than it. To show that, a side of two or more
terms is printed with bars, as in "Which is larger in size, gain or |fee| + |loss|?" An expression by
itself has none, even one that a question hands back.

A call that's turned down fails with a `Refusal`, and changes nothing. For a circle, that lists the
comparisons in it.

Comparisons with one term on each side are multiplied together, and their numbers count exactly. If
`w` is under 2, `h` under 3 and `d` under 4, then `24 - w*h*d` is positive, and declaring `w*h*d`
larger than 24 is refused as a circle.

Comparisons chain wherever a side of one prints the same as a side of another, whatever is in it. If
`a/(a + b)` is larger than `c/(c + d)`, and that's larger than `e/(e + f)`, then the first minus the
last is positive. A ring of comparisons is refused, unless all are equal sizes.

## Asking
Build an `Expr` with `plus`, `minus`, `times`, `divided_by`, `power`, `negated` and `rough.number`, or
read one from text with `rough.parse`. Like terms cancel at once, and small ones are never dropped
from it. `facts.assess(expr)` returns these:

| Field | What it holds |
|-|-|
| `signs` | The signs that couldn't be ruled out. `is_definite()` says whether there's just one. |
| `doubtful_divisors` | The divisors that may be zero. |
| `relies_on` | The declarations of negligibility that `signs` rests on, or that keep a divisor from zero. |
| `margin` | A ratio that's enough for each of those. For `a - 1000*b` it's 1000. |
| `kept`, `set_aside` | The terms that matter, and the dwarfed ones with the reason for each. |
| `rough_form` | What a ratio roughly comes to, if anything can be dropped. It has a `form`, and the negligibilities behind it in `because`. |
| `open_comparisons` | Each two kept terms that may push opposite ways, and aren't in a known order. |
| `questions` | What would settle the sign. Declare the answers, and assess again. |

Signs come from all the terms, and not from `kept`. If `a` is larger than `b` and dwarfs `c`, then
`a - b - c` is still open, because `a - b` may be smaller than `c`. If `a` and `b` are the same size
they cancel, so `c` isn't set aside at all. Nor is it once it's known to outweigh `a - b`, as when
`b + c` is larger than `a`. If the sign is definite, enough is kept that assessing `kept` allows it.

Terms of known signs also cancel if they come to zero when quantities are replaced by what they're the
same size as, even inside products, powers and ratios. If `g` is the same size as `1 + r`, then
`g^3 - (1 + r)^3 + fee` keeps `fee`, however small it is. The sign may still be open.

## Ratios
`/` binds like `*`, and a decimal such as `0.9` is exact. A ratio is kept and printed as one top over
one bottom, so `1/a + 0.5/b` is `(a + 2*b)/(2*a*b)`.

```
var facts = Facts.new()
_ = facts.declare("A", :positive)
_ = facts.declare("b", :positive)
facts.negligible(rough.number(1), beside: rough.parse("A*b"))

Console.print("{facts.assess(rough.parse("A/(1 + A*b)"))}")
// sign: positive
// kept: A/(1 + A*b)
// roughly: 1/b, as 1 is negligible beside A*b

Console.print("{facts.assess(rough.parse("1/(A - b)"))}")
// sign: positive, negative or zero
// may divide by zero: A - b
// kept: 1/(A - b)
// open: A against b
// to settle: Which is larger in size, A or b?
```

Every divisor counts, even one that's nested or has canceled. So `1/x - 1/x` prints as 0, but is only
assessed as zero once `x` is known not to be. A divisor that's known to be zero is refused with
`:divides_by_zero`.

A ratio's terms are those of its top, and each one that's set aside is over the whole bottom. The rough
form drops the dwarfed terms of both the top and the bottom, but leaves either whole if the rest might
nearly cancel. With `fee` negligible beside `price`, `rent/(price - cost + fee)` has no rough form,
since `price - cost` may be smaller than `fee`. No sign is worked out from a rough form.

In a side of a comparison, neither the top nor a divisor may both add and subtract. Each divisor, read
as sizes, has to be known not to be zero already, or it's refused with `:may_divide_by_zero`. The
comparison counts as the one made by multiplying both sides by their bottoms, and prints as the
ratios, as in "gain/(|fee| + |loss|) is larger than 1".

## Powers
`^` raises anything to a whole power, and so does `expr.power(n)`. It binds tighter than `*`, `/` and
a leading minus, so `-a^2` is `-(a*a)`. A power is assessed, compared and printed as if it had been
written out, so `(a + b)^2` prints as `a*a + 2*a*b + b*b`.

```
var facts = Facts.new()
_ = facts.declare("P", :positive)
r = facts.declare("r", :positive)
facts.negligible(r, beside: rough.number(1))

found = facts.assess(rough.parse("P*(1 + r)^12 - P*(1 + 12*r)"))
Console.print("{found.signs.words}, and mostly {found.kept}")
// positive, and mostly 66*P*r*r
```

A negative power is a ratio: `x^-2` is `(1/x)*(1/x)`. A power of 0 is 1, even if its base is zero. But
a divisor inside the base still counts, so `(1/x)^0` has no sign until `x` is known not to be zero.

An exponent runs from -999 to 999. Beyond that a formula can't be read, and `power` is refused with
`:exponent_out_of_range`. In a formula it's digits, with or without a minus, so `a^b`, `a^0.5`,
`a^(2)` and `a^2^3` can't be read.

## What's proved
The proofs are about quantities that are any fractions, however large or tiny. They say nothing of
irrational values, such as the one that `a` would need for `a*a` to be the same size as 2. They're
about calls that return, and assume that the package `big` does its arithmetic correctly. They start
from an `Expr`, so reading a formula and printing an answer are only tested. Where a rule is "checked
on every call", the call panics rather than break it.
- **The true sign is among those given.** That holds for any values that meet the declared signs, the
  `larger` and `same_size` comparisons, and the negligibilities in `relies_on`, by the given `margin`.
  Each of those negligibilities is one that was declared. The search for an argument isn't proved, but
  what it finds is checked on every call, and that check is proved. If the facts can't all be true and
  were accepted anyway (see Limits), any sign may be given.
- **A division by zero isn't hidden.** None of those values makes a divisor zero, unless the answer
  lists a divisor that may be. Then all three signs are left, nothing is set aside and there's no rough
  form.
- **Facts are recorded as they were given.** An accepted declaration, narrowing or comparison adds just
  what was said, and keeps all that was there before. A refused one changes nothing. A comparison is
  recorded with each name standing for its size, and with both sides multiplied by their bottoms.
- **`declare` refuses a name only if it's malformed or already declared.** Which names count as
  malformed is only tested.
- **Arithmetic is exact.** Adding, subtracting, multiplying, dividing and negating give the exact value
  wherever there is one, and forget no divisor. That a canceled factor really divides what it's taken
  from is checked on every call.
- **So is `power`,** wherever both the base and the power have a value. A power divides by zero just
  where its base does, or where the base is zero and the exponent is negative. The call is refused just
  when the exponent is beyond 999 either way. A power remembers at most two more steps than its base
  does, whatever the exponent. The memory that it takes is only measured.
- **An expression minus itself is zero.** It has no terms left, and an expression with none is assessed
  as zero, relying on nothing. If it has a divisor, it may rely on negligibility, be refused, or have a
  divisor listed and no sign.
- **Setting terms aside loses none.** The kept and the set-aside terms add up to the expression. That
  some are kept if any are set aside is checked on every call. That the right ones are set aside isn't
  proved.
- **Each reason for a set-aside term or a rough form is a negligibility that was declared.** That it's
  a good reason, and that the rough form is close, are only tested.

## What's only tested
- That formulas, with their decimals and `^`, and `rough.number` are read as they're written, that
  answers are printed as they are, and that like terms cancel in whatever order their factors were
  multiplied.
- That circles are refused, and that true comparisons and narrowings aren't. The proofs would allow
  refusing all of them, or none. Drawn sets of claims are tried in every order, and have to be refused
  in all or in none. Those between single terms are compared with a slow model of what's possible.
- That a ring is refused whatever its sides hold, and that the ends of a chain get their sign. Drawn
  rings and chains of sums, products, powers and ratios are declared in shuffled orders.
- That cutting a long search short by a counterexample loses no sign and no circle. Drawn cases are
  compared with the full search.
- How many signs are ruled out, since the proof would allow ruling out none. For sums of three
  quantities, the directions are compared with those that a grid of values reaches. For one term minus
  another, each sign that the model forces has to be given.
- That `relies_on` and `margin` aren't needlessly large, on a few examples, and that `assess` doesn't
  panic or call true facts contradictory.
- That what's set aside is dwarfed by terms that don't cancel, which comparisons are open, and that
  true answers to the questions, as they're printed, lead to the true sign.
- That a small term is kept when the large ones cancel by equal sizes, on drawn replacements.
- That a term which is known to decide the result is kept, and that `kept` allows a definite sign.
- That a rough form is off by only a negligible part of itself, wherever the negligibilities that it
  lists hold. Drawn ratios are tried on exact figures, some of which nearly cancel.
- That a divisor is refused only if it's zero, and that the right ones are listed. The proof would
  allow refusing or listing them all. That a side's divisors are checked is only tested too.
- That ratios which each push the same way give their sum's sign, which factors of a ratio are
  canceled, and that a comparison of ratios prints as it was stated.
- That a positive or negative power gets the same signs as it does written out in parentheses. Drawn
  powers have to have the same terms, factors and divisors as those forms, and get the same reports.
  Without the parentheses, as in `c*B*B` for `c*B^2`, more or fewer signs may be left open.

## Limits
- A sign may be left open that deeper algebra would settle. `(a - b)*(a - b)` is known not to be
  negative, but `a*a - 2*a*b + b*b` isn't.
- Bounds are multiplied with their numbers only to weigh one term against another. For the box above,
  `25 - w*h*d - x` is left open even if `x` is under 1.
- Impossible claims that need deeper algebra on sums may be accepted, such as that `2*a*b` is larger
  than `a*a + b*b`. `assess` fails with `:contradictory` only if it runs into one. So may a
  circle through a power: `(b + c)^3` is accepted as larger than `a^3`, after `a` is larger than `b + c`.
- A chain through a ratio may give no sign unless the declared signs alone show that its divisors aren't
  zero. A ring is refused either way.
- Terms aren't seen to cancel where only deeper algebra would show it, so a small one may be set aside.
  If `a^3 + a` is the same size as `b^3 + b`, then `a` and `b` are too, but no replacing shows that.
- Where equal sizes are too knotted to solve, or would multiply out beyond about `(1 + r)^200`, the terms
  are taken to cancel. Small terms are then kept that could have been set aside.
- A squared sum in a side is the square of the sum of sizes. If `fee` is 4 and `loss` is -7, the side
  `(fee + loss)^2` is 121, and not 9.
- Only 0 to 9 are digits, so `x²` is a name and not a power.
- An argument that needs numbers of about a million digits may be passed over.
- A sum that divides both a top and its bottom isn't canceled, so `(a - b)/(a - b)` prints as that.
- A top or a bottom stays whole in the rough form unless adding up comparisons shows that its opposed
  terms are far enough apart.
- A power is multiplied out in full, so a large one takes as long as it would written out, and
  `(a + b + c)^999` is out of reach. Weighing a large power against a number is slow, and so is
  giving its exact size once it has been bounded.
- A formula's parentheses can nest 199 deep.
- It's meant for dozens of quantities. These are the longest times that were measured:

| Job | Time |
|-|-|
| Assessing a sum of related terms, with no products | 2 s for 50 terms, and 20 s for 100 |
| The same, with each term between two numbers and a product among the claims | Under 1 s for 30, and 4 s for 30 and a negligible one |
| A weighted average of bounded prices, less a number, with one weight negligible | 1 s for 12, 3 s for 15, and 8 s for 20 |
| Assessing a product of brackets such as `(1 - e)`, less 1 | Under 1 s for 8, and 16 s for 10 |
| Assessing a product of sums, under a dozen claims that mix sums and products | Usually under 1 s, but 45 s for one drawn set in 2,500 |
| Declaring a tangle of sums and products that are bounded from both sides | 2 s for 50 claims, and 30 s for 100 |
| Assessing a sum of ratios over one divisor | Under 1 s for 1,000 |
| A sum of ratios over different names, such as `1/a + 1/b` | Under 1 s for 100, and 16 s for 400 |
| A sum of ratios over different sums, such as `x/(a - b)`, that all push one way | Under 1 s for 12, 3 s for 14, and 17 s and 3 GB for 16 |
| The same, where each `b` is negligible beside its `a` | Under 1 s for 6, 3 s for 7, and 18 s for 8 |
| The same, where they push opposite ways and the sign is open | 1 s for 6, and 24 s for 7 |
| Divisors that are nested, as in `1/(a + 1/(a + 1))` | Under 1 s for 50, and 13 s and 1 GB for 198 |
| Reading and assessing a power of one term, such as `a^999`, `a^-999` or `1.05^999` | Under 1 s, but 100 s for `(a^999)^999` |
| The same for `(1 + r)^n - 1` | 2 s for 360, and 40 s for 999 |
| The same for `(a - b)^n`, where `b` is larger than `a` | 11 s for 360, and over 200 s for 999 |
| The same for `(a + b + c)^n` | 5 s for 100 |
| The same for `(1 + r)^-n` | 1 s for 360, 3 s for 500, and 30 s and 0.15 GB for 999 |
| The same for `(1 + r)^360 - 2`, where `r` is under 0.001 | 145 s and 2 GB |
| A loan's payment, `P*r/(1 - (1 + r)^-360)` | 2 s, or 12 s and 4 GB if `r` is negligible beside 1 |
| Declaring that 2 is larger than `(1 + r)^n`, and then assessing `1 - r` | Under 1 s for 120, and 3 s for 360 |
| Declaring that `(1 + r)^n` lies between 2 and 3 | Under 1 s for 120, and 13 s for 360 |
| Declaring that `(1 + r)^60` is larger than 2, and then that it's the same size as 2.5 | 180 s |
