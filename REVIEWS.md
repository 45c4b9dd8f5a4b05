# Reviews

## 2027-01-09, after powers (11cd4fd)
Below, `>` is `larger`, `=` is `same_size` and `<<` is `negligible`. Quantities are positive unless it
says otherwise. The times are from `stet build`, with other jobs running on the same four cores.

### What was tried
It was all done through a caller that isn't committed.
- Odd formulas and exponents, powers of 0, and loans, present values and growth at up to 365 periods.
- About 190,000 drawn formulas with powers and ratios, under facts that were true of hidden exact
  values, with ties, zeros and near cancellation. Each report's sign, divisors, kept and set-aside terms
  and rough form were checked against those values, and its questions were answered until the sign was
  definite. No wrong sign, panic, circle refused in error or endless questioning turned up.
- About 150,000 drawn sets of claims, each in four orders. Order never decided a refusal, and the reasons
  listed for a set-aside term or a rough form were enough without the other negligibilities.
- About 74,000 drawn powers against the same factors written out without parentheses.

### Bugs
**1. A term is set aside though the large terms cancel exactly by equal sizes, once they're cubed.**
- Input: declare `g = 1 + r` and `fee << 1`, and assess `g^3 - (1 + r)^3 + fee`.
- Right: `fee` is kept. The rest is exactly zero, so `fee` is the whole result. SPEC.md says that terms
  are canceled before any are neglected, and rule 4 of NOTES.md says that includes declared equal sizes.
  README.md lets the sign stay open, but not the term be dropped. With `^1` or `^2`, `fee` is kept and
  the sign is positive.
- Seen: "kept: g\*g\*g - 1 - 3\*r - 3\*r\*r - r\*r\*r" and "set aside: fee, as fee is negligible beside 1",
  with the sign open. Answer its question truthfully, by `fee + g^3 > (1 + r)^3`, and it says positive,
  but still sets `fee` aside and keeps only terms that come to zero. `^4`, `^12` and the cube written
  out set `fee` aside too.
- It also happens with no sum among the facts. Under `a = 2*b`, `b = c` and `e << a^3`, the formula
  `a^3 - 4*b^3 - 4*c^3 + e` has `e` set aside, though `a^3 - 8*b^3 + e` and `b^3 - c^3 + e` both keep it.

**2. Declaring that compound growth lies between two numbers takes minutes.**
- Input: with one quantity `r`, declare `(1 + r)^60 > 2` and then `3 > (1 + r)^60`. That says that five
  years of monthly interest more than doubles a sum, but doesn't triple it.
- Right: both are accepted within seconds, as each is by itself. The ticket allows powers in sides, and
  README.md's only time for that is under 1 s at 60, and 24 s at 360.
- Seen: the second call took 320 s. It took 1 s at 24, 5 s at 30 and 25 s at 40, and was stopped after
  420 s at 100. The other order is slow too, with 18 s at 40.

**3. Weighing a year's or a loan's worth of compounding against a number takes minutes.**
- Input: declare `0.001 > r`, and assess `(1 + r)^360 - 2`. Or declare `p << 1`, and assess
  `1 - (1 - p)^365`, the chance of at least one failure in a year.
- Right: negative and positive, in seconds. Each has one quantity, one fact and under 400 terms.
  README.md gives 2 s for `(1 + r)^360 - 1`, which holds even with `r << 1`, and 11 s for `(a - b)^360`.
- Seen: the right signs, after 130 s and 2 GB, and after 77 s and 0.5 GB.
- With two rates it comes sooner. Under `r << 1` and `g << 1`, `(1 + r)^n*(1 - g)^n - 1` took 14 s and
  1.5 GB at 40, and was stopped at 6 GB after a minute at 60.

### For the owner to decide
README.md or NOTES.md allows each of these, but they could hurt a user.
- **A circle through a cube is accepted, and then gives a definite sign.** After `a > b + c`,
  `(b + c)^2 > a^2` is refused, but `(b + c)^3 > a^3` is accepted. Then `a - (b + c)` is positive and
  `a^3 - (b + c)^3` is negative, with no warning. Likewise `g^3 > (1 + r)^3` is accepted after
  `g = 1 + r`. SPEC.md says that circular claims are refused, and `^` makes these easy to write.
- **A power has the signs of its written-out form only if that's in parentheses.** The ticket's "must
  hold" doesn't say so. `0.5*(2*a - 2*b)^2 + 1` is positive, but `0.5*(2*a - 2*b)*(2*a - 2*b) + 1` is
  left wholly open. The power can be the weaker one, too: with `a` unknown and `a + 1 > 2`,
  `(a/b)*(a*b)^2` may be zero, and `(a/b)*(a*b)*(a*b)` may not. They differed in 17 of the drawn cases,
  and the ones that were looked at didn't contradict each other.
- **A squared sum in a side is the square of the sizes' sum.** With `fee` 4, `loss` -7 and `gain` 10,
  `(fee + loss)^2 > gain` is accepted, as 121 against 10, and yet `gain - (fee + loss)^2` is positive,
  as 10 less 9. The true `gain > (fee + loss)^2` is refused as circular.
- **Easy signs of powers are left open.** With `a = 2` and `b = 3`, `a^3 + b^3 - 40` is open. So are
  `1 - (1 - p)^5` under `1 > p`, and `((a - b)^2 + a)^3`, though its base is known to be positive.
