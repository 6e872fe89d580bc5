# spareparts

The exact resistor, gear ratio or spacer that you need is rarely in the drawer. Give this Stet
package your stock, your ways of joining two values and your measure of distance. It returns the
closest recipe for each number of parts, as an expression. It can also plan a whole job, where
several values have to come from one drawer.

## Start here
Add it to your project, where DIR is this folder:

    stet add DIR local/spareparts

This makes 1,234 ohms:

```stet
import local/spareparts { Goal, Kit, Operation, Part }

fn series(a: F64, b: F64) -> F64? { a + b }

// Unlike a * b / (a + b), this form stays monotonic when it's rounded.
fn parallel(a: F64, b: F64) -> F64? { 1.0 / (1.0 / a + 1.0 / b) }

// It's rounded so that a float's last digit doesn't count as coming closer.
fn error_ppm(ohms: F64, target: F64) -> F64 { ((ohms / target - 1.0).abs() * 1e6).round() }

fn main() {
  kit = Kit<F64> {
    stock: [
      Part { value: 100.0, quantity: 2 },
      Part { value: 470.0, quantity: 3 },
      Part { value: 1000.0, quantity: 1 },
      Part { value: 2200.0, quantity: 2 },
    ],
    operations: [
      Operation { symbol: "+", apply: series, is_commutative: true, is_monotonic: true },
      Operation { symbol: "||", apply: parallel, is_commutative: true, is_monotonic: true },
    ],
  }

  goal = Goal<F64, F64> { target: 1234.0, distance: error_ppm, is_monotonic: true }
  for recipe in spareparts.closest(kit, goal, max_parts: 6) {
    Console.print("{recipe.value.to_fixed(2)} = {kit.format(recipe.expression)}")
  }
}
```
```text
1000.00 = 1000
1100.00 = 100 + 1000
1235.00 = 1000 + (470 || 470)
1233.99 = 2200 || (470 + (2200 + (470 || (100 + 100))))
```
Four and five parts get no closer than three, so they aren't listed. demo/ has this program, and two
with values of their own types: one picks a lathe's gears, and one stacks fractions of an inch.

## Planning a job
A job is a list of needs. A recipe meets a need if it has at most `max_parts` parts, and its
distance is no more than `tolerance`. With the same kit, as in demo/job.stet:

```stet
fn ohms(target: F64) -> Goal<F64, F64> { Goal { target, distance: error_ppm, is_monotonic: true } }
```
```stet
plan = spareparts.plan(kit, [
  Need { goal: ohms(1234.0), max_parts: 4, tolerance: 10_000.0 },
  Need { goal: ohms(1100.0), max_parts: 4, tolerance: 0.0 },
])

for recipe in plan.recipes {
  Console.print("{recipe.value.to_fixed(2)} = {kit.format(recipe.expression)}")
}

for pick in plan.picks {
  Console.print("take {pick.quantity} of {kit.stock[pick.position].value}")
}

Console.print("left: {plan.left.stock.map(part => part.quantity)}")
```
```text
1235.00 = 1000 + (470 || 470)
1100.00 = 2200 || 2200
take 2 of 470
take 1 of 1000
take 2 of 2200
left: [2, 1, 0, 0]
```
The plan has the fewest parts in total. Among such plans, the first need is as close as it can be,
then the second, and so on. The same input always gives the same plan.

### Several copies
A need is for one copy unless it says `copies`. All of its copies are built from one recipe, where
two equal needs in the list may come out differently. With a hundred of each of those resistors, as
in demo/boards.stet:

```stet
plan = spareparts.plan(kit, [
  Need { goal: ohms(1234.0), max_parts: 3, tolerance: 810.0, copies: 8 },
])
```
```text
1235.00 = 1000 + (470 || 470)
take 16 of 470
take 8 of 1000
left: [100, 84, 92, 100]
```
The limit, the tolerance and all that the recipe reports are for a single copy. The pick list counts
every copy, and so does the total that the plan keeps as low as it can.

### When there's no plan
A job fails with the first of these cases of `NoPlan` that applies. Each holds a position in your
stock or your list of needs, counted from 0, and prints as a sentence.

| Failure | What it names |
|-|-|
| `:nan_part` | A part in the stock that's NaN. |
| `:nan_target`, `:nan_tolerance` | A need whose target or tolerance is NaN. |
| `:no_copies` | The first need that asks for 0 copies. |
| `:nan_distance` | A need whose search met a distance that's NaN. |
| `:out_of_reach` | The first need that has no one recipe for all of its copies, even with the whole stock to itself. |
| `:runs_short` | The first need that can't be met together with all those before it. |

## The calls
| Call | What it returns |
|-|-|
| `closest(kit, goal, max_parts)` | The recipes, shortest first, so the last is the closest. Each has an `expression`, a `part_count`, a `value` and a `distance`. It fails with `NotANumber` if a part, the target or a distance that it meets is NaN. |
| `plan(kit, needs)` | A plan, with `recipes`, one for each need in order; `picks`, each `position` of the stock that's used, in order, with its `quantity` for every copy; and `left`, the kit for the next job. It fails with `NoPlan`. |
| `kit.format(expression)` | The expression as text. |
| `kit.format_with(expression, name)` | The same, with your own name for each position in the stock. |
| `kit.evaluate(expression)` | Its value, or none if one of its joins has no result. |

An expression is `:part(position)` or `:join(operation, left, right)`, whose numbers are positions
in the kit's two lists. Values and distances can be of any types that have `<`. If yours is a
record, read about its order under "Promises, and speed".

An operation returns none for a pair that it can't join. Your operations and your distance may be
tried on values that the stock can't make, such as `3 - 3` when there's only one 3. So use
`checked_mul` and the like where an integer could overflow, and don't divide by one that could be 0.
If your functions treat equal values differently, as `1.0 / x` does 0.0 and -0.0, the closest recipe
or the best plan can be missed.

## Promises, and speed
By default the search assumes nothing about your functions. A promise usually makes it faster.
Promises are believed, so a false one can make it miss the closest recipe or the best plan, or
refuse a job that could be done. What it returns still keeps the proved rules below.

| Promise | What you vouch for |
|-|-|
| An operation's `is_commutative` | `a op b` is the same as `b op a`. |
| An operation's `is_associative` | `(a op b) op c` is the same as `a op (b op c)`. It helps long stacks of spacers, above all if it's the only operation and is commutative too. Rounding makes it false of most floats, so use whole numbers. |
| An operation's `is_monotonic` | With either value held still, the results only rise or only fall as the other grows. That's true of `+`, `-` and `*`, and of `/` by a positive number, but not of `(a - b).abs()`. |
| The goal's `is_monotonic` | The distance never shrinks as a value moves away from the target. The search then stops at an exact hit. |

**In both monotonic promises, "grows" and "moves away" go by your type's own `<`,** as do "rise",
"fall" and "shrinks". A record compares field by field. So a fraction that's just a top and a bottom
puts 1/2 before 1/16, and neither promise is true of it, even for adding. You'd get wrong answers,
with no warning. Either keep fractions as whole numbers of one unit, such as sixteenths, or put
their size first, as demo/fractions.stet does for its values and its distances:

```stet
data Fraction { size: F64, top: Int, bottom: Int }
Fraction is Ordered

// It's put in lowest terms, so that equal fractions compare equal.
fn fraction(top: Int, bottom: Int) -> Fraction {
  common = top.gcd(bottom)
  Fraction { size: F64(top) / F64(bottom), top: top / common, bottom: bottom / common }
}
```
Do the arithmetic on the tops and bottoms, and keep each bottom above zero. The order is then exact
for tops and bottoms of up to ten million.

The monotonic promises matter most, since together they let it use binary search. But they can cost
time if your operations refuse most pairs: six gears out of 25 take twice as long with them.

The work still grows exponentially with `max_parts`, so start at 4 and go up by one. These times are
from bench/main.stet, on one core, with targets that can't be hit exactly. None took over 130 MB.

| Stock | Operations | `max_parts` | Time |
|-|-|-:|-:|
| 144 resistors, 10 of each, with a goal that isn't monotonic | series, parallel | 4 | 9 s |
| 144 resistors, 10 of each | series, parallel | 4 | 0.02 s |
| 144 resistors, 10 of each | series, parallel | 5 | 4 s |
| 72 resistors, 10 of each | series, parallel | 6 | 19 s |
| 10 resistors, one of each | series, parallel | 8 | 0.3 s |
| 87 gauge blocks, one of each | stacking | 6 | 0.04 s |
| 32 shims, one of each | stacking | 32 | 0.06 s |
| 5 spacers, 20 of each | stacking | 60 | 0.2 s |
| 5 spacers, 100 of each | stacking | 100 | 0.06 s |

If you only stack parts that are all above zero, and make every promise, both calls stop at the
length where every stack is too tall. A limit beyond that costs nothing. The package finds this out
by trying your operation on the parts, so it goes on to the limit if one of them can make a stack
smaller, as a negative shim or a resistor in parallel does. It may also do so if your operation caps
or refuses stacks that are less than twice your target.

A search that stops at an exact hit takes about as long as it would with that length as its limit.

It keeps tables of what up to half of a recipe's parts can make, however large they get. It adds
tables for more parts while each stays within `extra_table_size`, an optional last argument of
`closest` and `plan` that's 250,000 entries by default.

Two things can turn seconds into minutes:
- **Listing equal parts one by one.** They aren't pooled, so give them as one `Part` with a
  quantity.
- **Operations that refuse most pairs,** as in demo/gears.stet, since the search steps over those
  one at a time. Six gears out of 40 take two minutes, or 18 s if `extra_table_size` is a million.

### How long a job takes
A job costs what the recipes that it has to try cost, so a generous limit is free when short recipes
will do. A need's copies share one search, however many they are. Needs that hardly compete for
parts are quick, wherever they stand in the list. These times are from bench/main.stet too, and none
took over 130 MB.

| Stock | Needs | Limit | Outcome | Time |
|-|-|-:|-|-:|
| 144 resistors, 10 of each | 8, doubling from 1,234, within 100 ppm | 8 or 1,000 | 22 parts | 0.01 s |
| 144 resistors, 10 of each | 100, all different, within 1,000 ppm | 8 | 202 parts | 0.01 s |
| 144 resistors, one of each | 12 values and then the same 12, within 10,000 ppm | 3 | 36 parts | 0.01 s |
| 144 resistors, one of each | 8 of 1,234, within 1,000 ppm | 8 | 22 parts | 2 s |
| 144 resistors, one of each | 10 of the same | 8 | 28 parts | 11 s |
| 144 resistors, a million of each | 8 of the same, each for a million copies | 8 | 22 parts a set | 2 s |
| 5 spacers, 50 of each | 21,785, exactly | 100 | 98 parts | 0.5 s |
| 87 gauge blocks, one of each | 700, exactly | 87 | Out of reach | 0.001 s |
| 87 gauge blocks, one of each | 68,315, 68,325 and 68,335, exactly | 6 or 87 | 16 parts | 0.5 s |
| 87 gauge blocks, one of each | Those and 68,345 | 6 | Runs short | 1.6 s |
| 87 gauge blocks, one of each | Those and 68,345 | 7 | 24 parts | 14 s |

A plan never gives up the fewest parts to be quick. So these jobs are slow, as are any with equal
parts listed one by one, or with a large set of gears:
- **Many needs that want the same scarce parts.** Each one more can multiply the time and the
  memory. Twelve needs of 1,234 from one of each resistor take three minutes and 500 MB. So it is
  with different needs that use up most of the parts near them: from that stock, two channels of 16
  values take under a second, and two of 24 can take minutes. It's worse if they ask for many
  different numbers of copies, since there are then more ways to share a part out.
- **A need that takes a long recipe.** By itself, that costs about as much as `closest` does. If it
  competes with others, it costs that again each time that it's tried with other parts, and more if
  several such needs take turns.
- **A need with a generous limit that can't do without a part, if a need with far more copies wants
  all of that part.** A long recipe for the few would beat one more part in each of the many, so
  those lengths have to be ruled out, up to the limit. Give such a need a limit that you'd really
  build.
- **A job that can't be done, if its limits are generous.** Before it gives up on a need, it may
  have to try every length up to the limit. For 8 parts out of 144 resistors, that won't end in
  practice.

For stacks of parts above zero, those last two only go on until every stack is too tall.

## What's proved, checked and tested
**Proved of `closest`,** whether or not your promises are true:
- No recipe uses more of a part than is in stock, or more than `max_parts` parts.
- Following a recipe with your operations gives exactly its reported value, and so does `evaluate`.
  Its distance and its number of parts are right too.
- A recipe with more parts is listed only if it's strictly closer than every shorter one listed.
- If there's a part in stock, and `max_parts` isn't 0, the list starts with a one-part recipe.
- A NaN in the stock or the target is always refused. The only other failure is for something that
  the stock can really make within `max_parts`, whose distance is NaN.

The second and third are **checked on every call:** a recipe is worked out afresh from its
expression, and passed over if it turns out no closer.

**That the recipes are the closest is only tested.** These steps toward it are proved:
- The binary search leaves no value out. If the values are in order, it finds just where they cross
  the target.
- When a table drops one way to make a value, it keeps another that's in stock beside whatever else
  the recipe uses. That the two really make the same value is only tested.
- A scarce stack drops more than that. It's a kit whose only operation is commutative and
  associative, and in which a part can run out. For whole numbers, and if your promises are true,
  the ways that it keeps can still make every value from the fewest parts (src/proofs/ends.stet). That
  proof supposes that the tables were offered every part and every join, and only compared ways of
  equal value. Both are only tested.
- If the stock can supply one of the kept ways for each of a recipe's operands, all at once, the
  search finds such a choice.

It's only tested that every join that matters is tried, that the tables are sorted and merged
rightly, that the search uses your promises rightly, and that it doesn't stop too soon, as when it
finds that every longer stack is too tall. So is what `format` writes.

**Proved of `plan`,** whether or not your promises are true:
- The recipes together, each built as many times as its need asks, use no more of a part than is in
  stock. The pick list is just what they use, and the kit that's left has the rest, with the same
  values and operations.
- There's one recipe for each need, within its limit and its tolerance. Following it gives exactly
  its reported value, and its distance and its number of parts are right too.
- A NaN in the stock is always refused. Failing that, so is one in a target or a tolerance. The part
  or the need that's named really has one.
- Failing those, a need for 0 copies is always refused, and the first is named.

That the recipes are in stock and meet their needs is **checked on every call.** The plan is worked
out afresh from its expressions, and the call would panic if they didn't pass.

**That a plan is the best, and that a job is only refused when it can't be done, are only tested.**
So are which need is named for that, and what happens to a NaN distance.

**All of the proofs have two limits:**
- They're about calls that return. That a call ends, and doesn't panic, is only tested.
- They're checked for `Int`, and for the types and functions in demo/ and bench/. To have one
  checked for yours, repeat its claim from spareparts.stet on a function of your own that calls
  `closest` or `plan`. You can't import the helpers whose names start with `checked.` or `plans.`,
  so write out what those say.

The tests in tests/ compare the search with a model that tries every expression, on small random
stocks of whole numbers, of floats (with rounding, infinities and NaN), and of records such as
gears. Stacks of up to 24 parts are compared with a model of their own. Plans for up to five needs
are compared with a model that tries every recipe for every need, and so are plans for up to four
needs with up to 50 copies each, or three with up to 2^50. What the proof about ends supposes is
checked for every stack of four entries, with values from 1 to 4 and one or two of each. Other tests
make false promises at random, or tell 0.0 from -0.0, and expect the first four rules of `closest`
and the first two of `plan`.

**Speed is only tested.** Shuffled lists of 60 to 90 needs, and stacks with a limit of 2^56, have to
get the best answers within a test's limit on steps. test/ratios.sh times exact hits at a high limit
against their own length, and jobs of one need against `closest`.
