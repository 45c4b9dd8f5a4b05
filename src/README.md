# How the source fits together
rough.stet, in the folder above, lists all that a user can reach. Start reading at facts.stet, which
has the calls and the claims that README.md's promises rest on.

The design is that an unproved search proposes an argument, and a proved check decides what it shows.
So a mistake in the search can lose a sign or cause a panic, but it can't give a wrong sign. Keep the
check's code, the spec functions and the tests' slow models apart from the code that they check.

## The path of a call
- **Declaring a comparison.** `sides` reads each side as sizes, `circles` looks for a reason to refuse
  it, and `premises` records it.
- **Finding a sign.** `ledger` goes through the steps that built the expression, and asks `verdict`
  about each top and bottom. For that, `inquiry` has `search` find arguments, and `evidence` puts them
  through `check`.
- **The rest of the answer.** `breakdown` has `dwarfed` set terms aside, `roughly` find a rough form,
  and `questions` say what's still open. They use the search too, and never change the sign.

## Words
| Word | What it means |
|-|-|
| Side | One of the two things that a comparison compares. Each name in it stands for a size. |
| Goal | A sum of sizes that the search tries to show isn't negative. |
| Reason, argument | A reason is a sum that's known not to be negative. An argument weighs reasons so that they add up to a goal. |
| Chain, ring | A chain is comparisons that meet end to end, and a ring is one that comes back to its start. |
| Bridge | A chain that runs only through ratios, between two sides that aren't ratios. |
| Compound | Comparisons that are multiplied together, to weigh one term against another. Each is a component of it. |
| Plain comparison | One between two products with no numbers in front, whose large side can't be zero. |
| Step | One operation in building an expression that's a ratio. |

## Trusted: what the claims mean
Nothing checks these, so read a change to them, or to any `spec fn`, with care. They aren't compiled.

| File | Its job |
|-|-|
| world | A way of giving each quantity a value |
| value | The arithmetic of exact fractions |

## Proved: the arithmetic, the record and the check
A sign depends on these. Their claims say what's proved, and the helpers that have none, such as those
that print, are only tested.

| File | Its job |
|-|-|
| signs, quantities | Sets of signs, and what follows from the declared ones alone |
| product, sum, polynomial, fraction | Names multiplied, terms added, a sum that remembers its factors, and one of those over another |
| expr, raising | What a user builds, and `^` |
| comparison, sides, premises, facts | What a user declares |
| grounds | What an answer takes to be true, and which quantities that keeps from zero |
| check, check_chain, check_compound | The check of an argument, and of the chains and compounds in it |
| long_product | A product with exponents too large to write out, for checking a compound |
| evidence, verdict | The checked sign of a top or a bottom, and the negligibility behind it |
| entry, ledger | The sign of a ratio, and whether it may divide by zero |

## Not trusted: the search and the hints
None of this is proved right. Whatever bears on a sign is checked by the files above.

| File | Its job |
|-|-|
| inquiry | Chooses the goals that would settle a sign |
| search | Argues for a goal, by way of the next four |
| survey | Sorts the usable comparisons, and says which kinds bear on a goal |
| gathering | Lists the reasons that may help |
| counterexample | Cuts short a search that can't succeed |
| mixing, balance | Weighs the reasons, and the solver that does it |
| argument, citing | What the search returns, and the comparisons that it rests on |
| chains | Follows comparisons end to end |
| compounds, bounds | Multiplies comparisons together, without their numbers and with them |
| long_number | A number too long to write out, for `bounds` |
| tangle | Picks out the comparisons that bear on each other |
| shape, steps | Remember how an expression was built |
| division | Finds common factors, and divides. `exactly` checks its own answer on every call. |

## Trusted, and only tested
No proved check stands between these and the user, and they take the search at its word. It's proved
only that setting terms aside loses none, and that each reason given is a declared negligibility.

| File | Its job |
|-|-|
| formula | Reads an expression from text |
| circles | Refuses circular claims |
| breakdown, dwarfed, deciding | Sorts terms into kept and set aside, and keeps a small one that decides the result |
| canceling, zeros, replacing | Finds the terms that cancel by equal sizes |
| roughly | Finds a ratio's rough form |
| questions | Says what's still open |
| assessment, refusal | What a call returns or fails with, and how that prints |

## Tests
- A file x.tests here tests the insides of x.stet. They share helpers.tests.
- The folder tests/ uses the package as a user would, with a file for each subject. helpers.tests
  there states facts from text, and fractions.tests and figures.tests work out exact figures without
  the package. elimination.tests and small_worlds.tests are slow models, and speed.tests has the large
  jobs.
- The folder test/ has scripts that run an optimized build, for `stet test --scripts`.
