# Measured times
These are the longest times that were measured for each job, in an optimized build. They show where the
package slows down, and will differ on another machine.

| Job | Time |
|-|-|
| Assessing a sum of related terms, with no products | 2 s for 50 terms, and 20 s for 100 |
| The same, with each term between two numbers and a product among the claims | Under 1 s for 30, and 4 s for 30 and a negligible one |
| A weighted average of bounded prices, less a number, with one weight negligible | 1 s for 12, 3 s for 15, and 8 s for 20 |
| Assessing a product of brackets such as `(1 - e)`, less 1 | Under 1 s for 8, and 16 s for 10 |
| Assessing a product of sums, under a dozen claims that mix sums and products | Usually under 1 s, but 45 s for one drawn set in 2,500 |
| Declaring a tangle of sums and products that are bounded from both sides | 2 s for 50 claims, and 30 s for 100 |
| Assessing a sum of ratios over one divisor | Under 1 s for 1,000 |
| A sum of ratios over different names, such as `1/a + 1/b` | Under 1 s for 100, and 16 s for 400 |
| A sum of ratios over different sums, such as `x/(a - b)`, that all push one way | Under 1 s for 12, 3 s for 14, and 17 s and 3 GB for 16 |
| The same, where each `b` is negligible beside its `a` | Under 1 s for 6, 3 s for 7, and 18 s for 8 |
| The same, where they push opposite ways and the sign is open | 1 s for 6, and 24 s for 7 |
| Divisors that are nested, as in `1/(a + 1/(a + 1))` | Under 1 s for 50, and 13 s and 1 GB for 198 |
| Reading and assessing a power of one term, such as `a^999`, `a^-999` or `1.05^999` | Under 1 s, but 100 s for `(a^999)^999` |
| The same for `(1 + r)^n - 1` | 2 s for 360, and 40 s for 999 |
| The same for `(a - b)^n`, where `b` is larger than `a` | 11 s for 360, and over 200 s for 999 |
| The same for `(a + b + c)^n` | 5 s for 100 |
| The same for `(1 + r)^-n` | 1 s for 360, 3 s for 500, and 30 s and 0.15 GB for 999 |
| The same for `(1 + r)^360 - 2`, where `r` is under 0.001 | 145 s and 2 GB |
| A loan's payment, `P*r/(1 - (1 + r)^-360)` | 2 s, or 12 s and 4 GB if `r` is negligible beside 1 |
| Declaring that 2 is larger than `(1 + r)^n`, and then assessing `1 - r` | Under 1 s for 120, and 3 s for 360 |
| Declaring that `(1 + r)^n` lies between 2 and 3 | Under 1 s for 120, and 13 s for 360 |
| Declaring that `(1 + r)^60` is larger than 2, and then that it's the same size as 2.5 | 180 s |
