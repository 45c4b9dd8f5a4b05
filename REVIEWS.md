# Reviews

## 2027-01-09, after powers (11cd4fd)
Below, `>` is `larger`, `=` is `same_size` and `<<` is `negligible`. Quantities are positive unless it
says otherwise. The times are from `stet build`, with other jobs running on the same four cores.

### What was tried
It was all done through a caller that isn't committed.
- Odd formulas and exponents, powers of 0, and loans, present values and growth at up to 365 periods.
- About 190,000 drawn formulas with powers and ratios, under facts that were true of hidden exact
  values, with ties, zeros and near cancellation. Each report's sign, divisors, kept and set-aside terms
  and rough form were checked against those values, and its questions were answered until the sign was
  definite. No wrong sign, panic, circle refused in error or endless questioning turned up.
- About 150,000 drawn sets of claims, each in four orders. Order never decided a refusal, and the reasons
  listed for a set-aside term or a rough form were enough without the other negligibilities.
- About 74,000 drawn powers against the same factors written out without parentheses.

### Bugs
**1. A term is set aside though the large terms cancel exactly by equal sizes, once they're cubed.**
- Input: declare `g = 1 + r` and `fee << 1`, and assess `g^3 - (1 + r)^3 + fee`.
- Right: `fee` is kept. The rest is exactly zero, so `fee` is the whole result. SPEC.md says that terms
  are canceled before any are neglected, and rule 4 of NOTES.md says that includes declared equal sizes.
  README.md lets the sign stay open, but not the term be dropped. With `^1` or `^2`, `fee` is kept and
  the sign is positive.
- Seen: "kept: g\*g\*g - 1 - 3\*r - 3\*r\*r - r\*r\*r" and "set aside: fee, as fee is negligible beside 1",
  with the sign open. Answer its question truthfully, by `fee + g^3 > (1 + r)^3`, and it says positive,
  but still sets `fee` aside and keeps only terms that come to zero. `^4`, `^12` and the cube written
  out set `fee` aside too.
- It also happens with no sum among the facts. Under `a = 2*b`, `b = c` and `e << a^3`, the formula
  `a^3 - 4*b^3 - 4*c^3 + e` has `e` set aside, though `a^3 - 8*b^3 + e` and `b^3 - c^3 + e` both keep it.

**2. Declaring that compound growth lies between two numbers takes minutes.**
- Input: with one quantity `r`, declare `(1 + r)^60 > 2` and then `3 > (1 + r)^60`. That says that five
  years of monthly interest more than doubles a sum, but doesn't triple it.
- Right: both are accepted within seconds, as each is by itself. The ticket allows powers in sides, and
  README.md's only time for that is under 1 s at 60, and 24 s at 360.
- Seen: the second call took 320 s. It took 1 s at 24, 5 s at 30 and 25 s at 40, and was stopped after
  420 s at 100. The other order is slow too, with 18 s at 40.

**3. Weighing a year's or a loan's worth of compounding against a number takes minutes.**
- Input: declare `0.001 > r`, and assess `(1 + r)^360 - 2`. Or declare `p << 1`, and assess
  `1 - (1 - p)^365`, the chance of at least one failure in a year.
- Right: negative and positive, in seconds. Each has one quantity, one fact and under 400 terms.
  README.md gives 2 s for `(1 + r)^360 - 1`, which holds even with `r << 1`, and 11 s for `(a - b)^360`.
- Seen: the right signs, after 130 s and 2 GB, and after 77 s and 0.5 GB.
- With two rates it comes sooner. Under `r << 1` and `g << 1`, `(1 + r)^n*(1 - g)^n - 1` took 14 s and
  1.5 GB at 40, and was stopped at 6 GB after a minute at 60.

### For the owner to decide
README.md or NOTES.md allows each of these, but they could hurt a user.
- **A circle through a cube is accepted, and then gives a definite sign.** After `a > b + c`,
  `(b + c)^2 > a^2` is refused, but `(b + c)^3 > a^3` is accepted. Then `a - (b + c)` is positive and
  `a^3 - (b + c)^3` is negative, with no warning. Likewise `g^3 > (1 + r)^3` is accepted after
  `g = 1 + r`. SPEC.md says that circular claims are refused, and `^` makes these easy to write.
- **A power has the signs of its written-out form only if that's in parentheses.** The ticket's "must
  hold" doesn't say so. `0.5*(2*a - 2*b)^2 + 1` is positive, but `0.5*(2*a - 2*b)*(2*a - 2*b) + 1` is
  left wholly open. The power can be the weaker one, too: with `a` unknown and `a + 1 > 2`,
  `(a/b)*(a*b)^2` may be zero, and `(a/b)*(a*b)*(a*b)` may not. They differed in 17 of the drawn cases,
  and the ones that were looked at didn't contradict each other.
- **A squared sum in a side is the square of the sizes' sum.** With `fee` 4, `loss` -7 and `gain` 10,
  `(fee + loss)^2 > gain` is accepted, as 121 against 10, and yet `gain - (fee + loss)^2` is positive,
  as 10 less 9. The true `gain > (fee + loss)^2` is refused as circular.
- **Easy signs of powers are left open.** With `a = 2` and `b = 3`, `a^3 + b^3 - 40` is open. So are
  `1 - (1 - p)^5` under `1 > p`, and `((a - b)^2 + a)^3`, though its base is known to be positive.

## 2027-01-09, a second look, away from powers (d2950cc)
The notation is as above. Times are from `stet build`, with up to three other jobs on the four cores.

### What was tried
It was all done through a separate program that adds the package, and isn't committed.
- Odd text in formulas and names, zeros in sides and divisors, and about 120 design problems of up to 60
  quantities, such as present values, resistor ladders, shares of a total and weighted averages. Besides
  bug 3, a ladder of eight stages and a sum of eight `1/(a - b)` were each stopped after 60 s, and weren't
  followed up.
- About 86,000 drawn sets of true facts, with ratios in their sides and numbers from 0.001 to 1000.
  Reports were read back from their printed text, and checked on exact values. None had a wrong sign, a
  hidden division by zero, a large term set aside or a bad rough form, and nothing panicked. Shuffling
  the facts never changed a sign, and leaving one out never sharpened it.
- About 97,000 sets of narrowings mixed with comparisons, each in four orders. Order never decided a
  refusal.
- About 60,000 sets of facts, with products, quotients and sums of parts whose signs were known. A few
  came out weaker than their parts, in ways that README.md's limits allow.
- About 34,000 refused circles, declared again from just the comparisons that were listed. All but two
  were refused again.
- About 33,000 circles of two to five sides, in which each claim's small side is the next one's large
  side, and as many chains of equal sizes. These found bugs 1 and 2.

### Bugs
**1. A plain circle is accepted if it runs through ratios, and then gives a definite sign.**
- Input: declare `a/(a + b) > c/(c + d)`, `c/(c + d) > e/(e + f)` and `e/(e + f) > a/(a + b)`. That ranks
  three efficiencies in a ring.
- Right: the third is refused as circular. SPEC.md says that circular size claims are refused, and so do
  rules 5 and 13 of NOTES.md. It takes no deeper algebra, since each side comes twice, letter for letter.
  The same ring of `a/b`, `c/d` and `e/f` is refused.
- Seen: all three are accepted, in all six orders. `a/(a + b) - e/(e + f)` is open after the first two,
  which force it to be positive. After the third it's "negative", with no warning. Rings of `a/(1 + b)`
  and of `(a + 1)/b` are accepted too, and so is the first ring with `<<`.
- One ratio of two names is enough. After `a > b + c`, `b + c > d/e` and `d/e > 3`, the claim `3 > a` is
  accepted, and `a - 3` is "negative". With `d` or `d/2` in place of `d/e`, it's refused.
- About 1,800 of the 16,400 drawn circles that could have a name in a divisor were accepted, and none of
  the rest.

**2. The term that's the whole result is set aside, when the large ones are equal by way of a ratio.**
This breaks the same rule as the last review's bug 1, but with no power, so mending cubes may not mend it.
- Input: declare `x = (a + b)/n`, `y = (a + b)/n` and `t << x`, and assess `x - y + t`.
- Right: `t` is kept, since `x - y` is exactly zero. SPEC.md and rules 4 and 13 say that terms cancel
  before any are neglected. The package refuses both `x > y` and `y > x` here. With `a/n` or `a + b` in
  place of `(a + b)/n`, it keeps `t` and says positive.
- Seen: "kept: x - y" and "set aside: t, as t is negligible beside x", with the sign open. Answer its
  question truthfully, by `x + t > y`, and it says positive, but still keeps only `x - y`.
- Likewise, `price - fee - tax + tip` loses `tip` under `price = cost/n`, `cost/n = fee + tax` and
  `tip << price`. With no ratio at all, `area - (a + b)*(c + d) + e` loses `e` under `area = w*h`,
  `w = a + b`, `h = c + d` and `e << area`.

**3. Weighing an average of a dozen prices against a number takes minutes, if one weight is negligible.**
- Input: for each i from 1 to 11, declare `5 > pi`, `pi > 1`, `100 > qi` and `qi > 2`. Then declare
  `5 > p12` and `q12 << q1`, and assess `(p1*q1 + ... + p12*q12)/(q1 + ... + q12) - 5`, written out.
- Right: negative, in seconds. There are 24 quantities, and README.md says that it's meant for dozens.
  With `q1 > q12` in place of the negligibility it takes 1.4 s. With no bounds but `5 > pi`, which is all
  that the sign needs, it takes 0.1 s.
- Seen: negative, after 175 s. Ten prices took 33 s, and fifteen were stopped after 560 s. README.md's
  nearest time is 90 s, for 30 bounded terms and a negligible one.

### For the owner to decide
- **A sign that follows by chaining ratios is left open.** Under `price > fee + tax`, `fee + tax > cost/n`
  and `cost/n > rival`, it asks which of `price` and `rival` is larger, though it refuses `rival > price`
  as circular. README.md allows an open sign, but a user would expect "larger" to chain. In bug 1, the
  wrong answer to such a question is accepted.
- **Digits outside ASCII count as letters.** `２` and `٣x` are accepted as names, though NOTES.md says
  that a name doesn't begin with a digit. `x²` and `½` are read as names too, and not as a power and a
  number.
