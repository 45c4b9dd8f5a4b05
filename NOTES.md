# Notes

## Open questions
None.

## Rules that must always hold
They hold for ratios too, wherever those have a value.

1. I'm never told a sign that my facts don't force. That includes any sign for something that may
   divide by zero, even if the divisor cancels.
2. If an answer leans on something being negligible, it tells me so.
3. A quantity minus itself is exactly zero, however little I know about it. So is a ratio minus
   itself, once its divisors are known not to be.
4. Terms cancel before any are neglected, so a small term is still there when the large ones go,
   whether they're like terms or I've declared their sizes equal. Terms of known signs cancel if they
   come to zero when quantities are replaced by what they're the same size as, directly or along a
   chain, and inside products, powers and ratios too.
5. A size claim that goes in a circle is refused, whatever order I made the claims in, and facts that
   can all be true never are. Claims are circular in any of these cases:
   - The opposite of one follows by adding and chaining them, with or without the factors that both
     sides of one share.
   - They have one term on each side, and multiply into something false, numbers and all, with each
     used any number of times.
   - They make a ring, in which a side of each prints the same as a side of the next, and they aren't
     all of equal sizes.
6. With positive quantities, one end of a chain minus the other gets the sign that the chain forces.
7. If the sign is open, I'm told what to find out, and I can give the answer back as a fact. A truthful
   answer to a question as it's printed never leads me to a wrong sign.
8. What I declare is recorded as I said it, and nothing that I declared before is lost. A refusal leaves
   my facts as they were.
9. What's kept is never known to go a different way from a definite result.
10. A rough form is off by only a negligible part of itself, and says what it leans on.
11. A positive or negative power gets the same signs as it does written out.

## Other rules
These are the ones that neither SPEC.md nor README.md gives.

### Facts and formulas
- Whatever is larger than something, or dwarfs it, isn't zero, even if its declared signs allow zero.
- Declaring a comparison twice is harmless.
- A name that cancels out of an expression needn't have been declared, unless it's in a divisor.
- Anything written with `/`, a decimal or a negative power counts as a ratio, even if its bottom comes
  to 1. Nothing else has a rough form.
- An exponent may be -0, and a space may follow its minus.

### Signs
- Being negligible beside something includes being smaller than it, and a sign that uses only that
  much still lists the reliance.
- `relies_on` and `margin` needn't be the least that's enough for the sign.
- A ratio's sign is given wherever those of its top and bottom are known.
- A divisor that's known to be zero is refused, even if another is in doubt.

### What's kept
- Terms that cancel by equal sizes stay in `kept`, unless something else dwarfs them.
- Large terms also cancel if equal sizes make them come to a mix of the formula's dwarfed terms. So if
  `g` is `1 + r`, then `g - 1 + r` keeps a negligible `r`, since it's also `g - (1 + r) + 2*r`.
- Where any of several dwarfed terms would let `kept` allow a definite sign, just enough are kept. But
  if a ratio's kept terms rule that sign out only once they're over the bottom, every term is kept.
- A dwarfed term that isn't shown to matter is set aside, even where the large terms might nearly cancel.
- A term that's known to be zero is kept, since it doesn't take negligibility to make it small.
- If an expression's terms all dwarf each other they have to be zero. They're then kept, or the facts
  are reported as contradictory if the expression can't be zero.
- Opposed terms are left in a rough form if each dropped term is shown to be negligible beside what
  they come to, as in `2*a - b + c` where `a` is larger than `b` and dwarfs `c`.

### Questions, refusals and printing
- A product's questions and open comparisons are about its open factors, and a divisor's are about
  those of its factors that may be zero. An open comparison leaves out the factors that its two terms
  share.
- A refusal may not list a claim that only shows that a quantity in the circle isn't zero.
- If a side is refused for a divisor that adds and subtracts but has left its bottom, the refusal names
  that divisor. If it's refused for a sum that is or may be zero, that sum prints with bars.
- In a side that's printed with bars, each term's names go inside them, and a plain number comes last,
  as in `2*|a*b| + 3`.
- A ratio prints in whole numbers, so a decimal prints as `9/10`. One whose top is 0 prints as 0, and a
  minus on all of a bottom moves to the top.
- Numbers and names that divide every term of a top and its bottom are canceled. Terms over the same
  divisor stay over it once, and dividing one ratio by another cancels the divisors that they share.
