# Notes

## Open questions
None.

## Rules that must always hold
1. I'm never told a sign that my facts don't force.
2. If an answer leans on something being negligible, it tells me so.
3. A quantity minus itself is exactly zero, however little I know about it. So is a ratio minus
   itself, once its divisors are known not to be.
4. Terms cancel before any are neglected, so a small term is still there when the large ones go,
   whether they're like terms or I've declared their sizes equal. Terms of known signs cancel if they
   come to zero when quantities are replaced by what they're the same size as, directly or along a
   chain, and inside products, powers and ratios too.
5. A size claim that goes in a circle is refused, whatever order I made the claims in, and a refusal
   leaves my facts as they were.
6. If the sign is open, I'm told what to find out, and I can give the answer back as a fact.
7. What I declare is recorded as I said it, and nothing that I declared before is lost.
8. If I truthfully answer a question as it's printed, I'm never led to a wrong sign.
9. A circle among single terms is refused, numbers and all, and facts that can all be true never are.
10. What's kept is never known to go a different way from a definite result.
11. I'm never given a sign for something that may divide by zero, even if the divisor cancels.
12. A rough form is off by only a negligible part of itself, and says what it leans on.
13. Rules 1 to 10 hold for ratios too, wherever they have a value.
14. A positive or negative power gets the same signs as it does written out.
15. Comparisons chain wherever a side of one prints the same as a side of another. A ring of them is
    refused unless all are equal sizes, and with positive quantities, one end of a chain minus the
    other gets the sign that the chain forces. Facts that can all be true are never refused as circular.

## Other rules
- "Negligible" means smaller by any factor. `1000 * leak` is still negligible beside `flow` if `leak`
  is, and an answer gives the margin that it needed.
- Being negligible beside something includes being smaller than it, and a sign that uses only that
  much still lists the reliance.
- Whatever is larger than something, or dwarfs it, isn't zero, even if its declared signs allow zero.
- A name has letters of any script, digits and underscores, doesn't begin with a digit, and is
  declared once. A name that cancels out of an expression needn't have been declared, unless it's in
  a divisor.
- Claims are circular if the opposite of one follows by adding and chaining them, with or without the
  factors that both sides of one share. So are those with one term on each side that multiply into
  something false, each any number of times. Others that are impossible may be accepted.
- Where comparisons of single terms force the sign of one term minus another, that sign is given.
- Declaring a comparison twice is harmless, and so is a circle of equal sizes.
- A refusal may not list a claim that only shows that a quantity in the circle isn't zero.
- A side means the sum of its terms' sizes, and opposite signs in it aren't refused. Wherever a side
  of two or more terms is printed, each term's names go inside bars, and a plain number comes last,
  as in `2*|a*b| + 3`.
- A side of a comparison can't be 0, and neither its top nor any divisor in it can both add and
  subtract. A minus on all of one is ignored.
- A divisor in a side is read as sizes, and has to be known not to be zero already.
- For circles, signs and margins, a comparison of ratios counts as the one made by multiplying both
  sides by their bottoms, besides chaining as in rule 15. It still prints as the ratios, with bars in
  any sum.
- `relies_on` and `margin` are enough for the sign, but needn't be the least that is.
- Terms that cancel by equal sizes stay in `kept`, unless something else dwarfs them.
- Large terms also cancel if equal sizes make them come to a mix of the formula's dwarfed terms. So if
  `g` is `1 + r`, then `g - 1 + r` keeps a negligible `r`, since it's also `g - (1 + r) + 2*r`.
- A dwarfed term is kept if it's shown to be larger in size than what the other kept terms come to, or
  if what's kept would otherwise rule out a definite sign. Where any of several would do, just enough
  are kept. Otherwise it's set aside, even where the large terms might nearly cancel.
- An argument may be passed over if its margin or its numbers would run to about a million digits, as
  after some 20 squares or square roots.
- A term that's known to be zero is kept, since it doesn't take negligibility to make it small.
- An expression's terms are never all set aside. If they all dwarf each other they have to be zero,
  so they're kept, or the facts are reported as contradictory if the expression can't be zero.
- A product's questions and open comparisons are about its open factors, and an open comparison
  leaves out the factors that its two terms share.
- A ratio prints as one top over one bottom, in whole numbers. Numbers and names that divide every
  term of both are canceled, and terms over the same divisor stay over it once.
- A divisor that's known to be zero is refused. One that may be zero is listed, and then all three
  signs are left, nothing is set aside, there's no rough form, and the questions are about it.
- A ratio's sign is given where those of its top and bottom are known, and so is that of a sum of
  ratios that are each known to push the same way.
- A ratio's dwarfed terms are those of its top, and each is set aside over the whole bottom.
- A rough form drops the dwarfed terms of the top and the bottom, and then cancels. Either stays whole
  if what would be left there might nearly cancel. If nothing is dropped, there's no rough form.
- Opposed terms are left in a rough form if each dropped term is shown to be negligible beside what
  they come to, as in `2*a - b + c` where `a` is larger than `b` and dwarfs `c`.
- Anything written with `/`, a decimal or a negative power counts as a ratio, even if its bottom comes
  to 1. Nothing else has a rough form.
- Dividing one ratio by another cancels the divisors that they share. A ratio whose top is 0 prints as
  0, a minus on all of a bottom moves to the top, and a decimal prints as a ratio, such as `9/10`.
- Every divisor that may be zero is listed, and only those of its factors that may be zero are asked
  about. One that's known to be zero is refused, even if another is in doubt.
- A divisor that's a sum prints with bars when a comparison is refused for it. If a side is refused
  for a divisor that adds and subtracts but has left its bottom, the refusal names that divisor.
- If what's kept of a ratio would rule out its definite sign only once it's over the bottom, every
  term is kept.
- An exponent is a whole number from -999 to 999. In a formula it's digits, with at most one minus in
  front, and a space may follow that minus as it may any other.
- `^` binds tighter than `*`, `/` and a leading minus. A power of a power needs parentheses.
- A power is written out as if in parentheses, and a negative one as a product of reciprocals. So
  `a/b^2` is `a/(b*b)`, and the divisor in `(a - b)^-2` is `a - b`.
- A power of 0 or -0 is 1, even if its base is zero. The divisors inside its base still count, by rule
  11, so `(1/x)^0` prints as 1 but has no sign while `x` may be zero.
