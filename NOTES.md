# Notes

## Open questions
- **How small is "negligible"?** The spec gives no figure, so it's read as "smaller by whatever
  factor the argument needs". `1000 * leak` is still negligible beside `flow` if `leak` is, and an
  answer says what factor it needed.
- **May a dwarfed term decide a sign?** Yes, where the larger terms may nearly cancel. If `a` is
  larger than `b` and dwarfs `c`, then `c` is set aside in `a - b - c`, but the sign stays open.
- **What does a comparison of sums compare?** Each name stands for its size, so `b + c` as a side
  means `|b| + |c|`, and not `|b + c|`.

## Rules that must always hold
1. I'm never told a sign that my facts don't force.
2. If an answer leans on something being negligible, it tells me so.
3. A quantity minus itself is exactly zero, however little I know about it.
4. Terms cancel before any are neglected, so a small term is still there when the large ones go.
5. A size claim that goes in a circle is refused, and a refusal leaves my facts as they were.
6. If the sign is open, I'm told what to find out, and I can give the answer back as a fact.
