# spareparts

The exact resistor, gear ratio or spacer that you need is rarely in the drawer. This Stet package
works out how to make it from the parts that you do have. You give it your stock, your ways of
joining two values and your measure of distance, and it has two calls:

- `closest` returns the closest recipe for one target, for each number of parts.
- `plan` returns a recipe for each of several targets, when they all have to come from one drawer.

Add it to your project with this command, where DIR is this folder:

    stet add DIR local/spareparts

## Finding the closest recipe
This program makes 1,234 ohms from four kinds of resistor. Save it as ohms.stet, and run it with
`stet run ohms.stet`.

```stet
import local/spareparts { Goal, Kit, Operation, Part }

fn series(a: F64, b: F64) -> F64? { a + b }

// Unlike a * b / (a + b), this form stays monotonic when it's rounded.
fn parallel(a: F64, b: F64) -> F64? { 1.0 / (1.0 / a + 1.0 / b) }

// It's rounded so that a float's last digit doesn't count as coming closer.
fn error_ppm(ohms: F64, target: F64) -> F64 { ((ohms / target - 1.0).abs() * 1e6).round() }

fn main() {
  kit = Kit<F64> {
    stock: [
      Part { value: 100.0, quantity: 2 },
      Part { value: 470.0, quantity: 3 },
      Part { value: 1000.0, quantity: 1 },
      Part { value: 2200.0, quantity: 2 },
    ],
    operations: [
      Operation { symbol: "+", apply: series, is_commutative: true, is_monotonic: true },
      Operation { symbol: "||", apply: parallel, is_commutative: true, is_monotonic: true },
    ],
  }

  goal = Goal<F64, F64> { target: 1234.0, distance: error_ppm, is_monotonic: true }
  for recipe in spareparts.closest(kit, goal, max_parts: 6) {
    Console.print("{recipe.value.to_fixed(2)} = {kit.format(recipe.expression)}")
  }
}
```
```text
1000.00 = 1000
1100.00 = 100 + 1000
1235.00 = 1000 + (470 || 470)
1233.99 = 2200 || (470 + (2200 + (470 || (100 + 100))))
```
The recipes come shortest first, so the last is the closest. Four and five parts get no closer than
three, so they aren't listed. The work grows exponentially with `max_parts`, so start at 4 and go up
by one. The call fails with `NotANumber` if a part, the target or a distance that it meets is NaN.

Each recipe has an `expression`, a `part_count`, a `value` and a `distance`. An expression is
`:part(position)` or `:join(operation, left, right)`, whose numbers are positions in the kit's two
lists, counted from 0. The kit can do three things with one:
- `kit.format(expression)` writes it as text.
- `kit.format_with(expression, name)` does so with your own name for each position in the stock.
- `kit.evaluate(expression)` returns its value, or none if one of its joins has no result.

## Planning a job
A job is a list of needs. A recipe meets a need if it has at most `max_parts` parts, and its
distance is no more than `tolerance`. This program takes two resistances from the same drawer.

```stet
import local/spareparts { Goal, Kit, Need, Operation, Part }

fn series(a: F64, b: F64) -> F64? { a + b }
fn parallel(a: F64, b: F64) -> F64? { 1.0 / (1.0 / a + 1.0 / b) }
fn error_ppm(ohms: F64, target: F64) -> F64 { ((ohms / target - 1.0).abs() * 1e6).round() }

fn ohms(target: F64) -> Goal<F64, F64> { Goal { target, distance: error_ppm, is_monotonic: true } }

fn main() {
  kit = Kit<F64> {
    stock: [
      Part { value: 100.0, quantity: 2 },
      Part { value: 470.0, quantity: 3 },
      Part { value: 1000.0, quantity: 1 },
      Part { value: 2200.0, quantity: 2 },
    ],
    operations: [
      Operation { symbol: "+", apply: series, is_commutative: true, is_monotonic: true },
      Operation { symbol: "||", apply: parallel, is_commutative: true, is_monotonic: true },
    ],
  }

  plan = spareparts.plan(kit, [
    Need { goal: ohms(1234.0), max_parts: 4, tolerance: 10_000.0 },
    Need { goal: ohms(1100.0), max_parts: 4, tolerance: 0.0 },
  ])

  for recipe in plan.recipes {
    Console.print("{recipe.value.to_fixed(2)} = {kit.format(recipe.expression)}")
  }

  for pick in plan.picks {
    Console.print("take {pick.quantity} of {kit.stock[pick.position].value}")
  }

  Console.print("left: {plan.left.stock.map(part => part.quantity)}")
}
```
```text
1235.00 = 1000 + (470 || 470)
1100.00 = 2200 || 2200
take 2 of 470
take 1 of 1000
take 2 of 2200
left: [2, 1, 0, 0]
```
The plan has the fewest parts in total. Among such plans, the first need is as close as it can be,
then the second, and so on. The same input always gives the same plan.

A plan's `recipes` are in the order of the needs, and its `picks` are in the order of the stock.
Its `left` is the kit for the next job, where a part that was used up stays with a quantity of 0.

A need is for one copy unless it says otherwise, as with `copies: 8`. All of its copies are built
from one recipe, whereas two equal needs in the list may come out differently. The limit, the
tolerance and all that the recipe reports are for a single copy. The pick list counts every copy,
and so does the total that the plan keeps as low as it can.

If there's no plan, the call fails with the first of these cases of `NoPlan` that applies. Each
holds a position in your stock or your list of needs, and prints as a sentence.

| Failure | What it names |
|-|-|
| `:nan_part` | A part in the stock that's NaN. |
| `:nan_target`, `:nan_tolerance` | A need whose target or tolerance is NaN. |
| `:no_copies` | The first need that asks for 0 copies. |
| `:nan_distance` | A need whose search met a distance that's NaN. |
| `:out_of_reach` | The first need that has no one recipe for all of its copies, even with the whole stock to itself. |
| `:runs_short` | The first need that can't be met together with all those before it. |

## Describing your own parts
Values and distances can be of any types that have `<`. An operation returns none for a pair that it
can't join.

By default the search assumes nothing about your functions. You can make these promises about them,
which usually make it faster. The two monotonic ones matter most, since together they let it use
binary search.

| Promise | What you vouch for |
|-|-|
| An operation's `is_commutative` | `a op b` is the same as `b op a`. |
| An operation's `is_associative` | `(a op b) op c` is the same as `a op (b op c)`. It helps long stacks of spacers, above all if it's the only operation and is commutative too. Rounding makes it false of most floats, so use whole numbers. |
| An operation's `is_monotonic` | With either value held still, the results only rise or only fall as the other grows. That's true of `+`, `-` and `*`, and of `/` by a positive number, but not of `(a - b).abs()`. |
| The goal's `is_monotonic` | The distance never shrinks as a value moves away from the target. The search then stops at an exact hit. |

### Warnings
- **Promises are believed.** A false one can make the search miss the closest recipe or the best
  plan, or refuse a job that could be done, and nothing tells you so.
- **The monotonic promises go by your type's own `<`,** and a record compares field by field. So a
  fraction that's just a top and a bottom puts 1/2 before 1/16, and neither promise is true of it,
  even for adding. Either keep fractions as whole numbers of one unit, such as sixteenths, or put
  their size first, as demo/fractions.stet does for its values and its distances. Keep those in
  lowest terms with each bottom above zero, and do the arithmetic on the tops and bottoms. The order
  is then exact for tops and bottoms of up to ten million.
- **Your functions may be tried on values that the stock can't make,** such as `3 - 3` when there's
  only one 3. So use `checked_mul` and the like where an integer could overflow, and don't divide by
  one that could be 0.
- **Values that compare equal are merged.** If your functions treat them differently, as `1.0 / x`
  does 0.0 and -0.0, that does the same harm as a false promise.
- **Equal entries in the stock aren't pooled,** so give equal parts as one `Part` with a quantity.
  Listing them one by one can turn seconds into minutes, and copies can't be spread over them. Two
  entries of 5, with one of each, can make 5 + 5, but a need for two copies of 5 is out of reach.

## Running the demos, the tests and the benchmark
Run these commands in this folder.

| Command | What it does |
|-|-|
| `stet run demo/resistors.stet` | It runs a demo, here the first example above. |
| `stet test --scripts` | It runs the tests, and the scripts in test/. |
| `stet prove` | It checks the proofs. |
| `stet build bench/main.stet -o tmp/bench && tmp/bench` | It times each row of the tables below, in about a minute. Add a word, as in `tmp/bench gauge`, to time only the cases that contain it. |

demo/job.stet is the second example, and demo/boards.stet plans eight copies of one need. Two more
have values of their own types: demo/gears.stet picks a lathe's gears, and demo/fractions.stet
stacks fractions of an inch.

## What's proved, and what's only tested
These rules are **proved of `closest`,** whether or not your promises are true:
- No recipe uses more of a part than is in stock, or more than `max_parts` parts.
- Following a recipe with your operations gives exactly its reported value, and so does `evaluate`.
  Its distance and its number of parts are right too.
- A recipe with more parts is listed only if it's strictly closer than every shorter one listed.
- If there's a part in stock, and `max_parts` isn't 0, the list starts with a one-part recipe.
- A NaN in the stock or the target is always refused. The only other failure is for something that
  the stock can really make within `max_parts`, whose distance is NaN.

These are **proved of `plan`,** also whether or not your promises are true:
- The recipes together, with every copy, use no more of a part than is in stock. The pick list is
  just what they use, and the kit that's left has the rest, with the same values and operations.
- There's one recipe for each need, within its limit and its tolerance. Following it gives exactly
  its reported value, and its distance and its number of parts are right too.
- A NaN in the stock is always refused. Failing that, so is one in a target or a tolerance, and
  failing those, so is the first need for 0 copies. What's named really has that fault.

Some of them hold because they're **checked on every call.** Each recipe is worked out afresh from
its expression. `closest` passes over one that turns out no closer, and `plan` would panic if its
recipes overdrew the stock or missed their needs.

The proofs are about calls that return. They're checked for `Int`, and for the types and functions
in demo/ and bench/. To have one checked for yours, repeat its claim from spareparts.stet on a
function of your own that makes the call, and write out the `checked.` and `plans.` helpers, which
you can't import.

The rest is **only tested:**
- That the recipes are the closest is only tested. Some steps toward it are proved, in the binary
  search and in what the tables may drop, but they don't add up to the whole. It's only tested that
  the search tries every join that matters, uses your promises rightly and doesn't stop too soon.
- That a plan is the best, and that a job is only refused when it can't be done, are only tested. So
  are which need is named then, and what a job does with a NaN distance.
- The speed is only tested. So is what `format` writes, and that a call ends and doesn't panic.

The tests compare both calls with models that try everything, on small random stocks of whole
numbers, floats and records. Those go up to stacks of 24 parts, and jobs of five needs. Other tests
make false promises at random, or run large jobs within a limit on steps.

## How long it takes
These times are from bench/main.stet, on one core, and no case took over 130 MB. The first table is
for `closest`, with targets that can't be hit exactly.

| Stock | Operations | `max_parts` | Time |
|-|-|-:|-:|
| 144 resistors, 10 of each, with a goal that isn't monotonic | series, parallel | 4 | 9 s |
| 144 resistors, 10 of each | series, parallel | 4 | 0.02 s |
| 144 resistors, 10 of each | series, parallel | 5 | 4 s |
| 72 resistors, 10 of each | series, parallel | 6 | 19 s |
| 10 resistors, one of each | series, parallel | 8 | 0.3 s |
| 87 gauge blocks, one of each | stacking | 6 | 0.04 s |
| 32 shims, one of each | stacking | 32 | 0.06 s |
| 5 spacers, 20 of each | stacking | 60 | 0.2 s |
| 5 spacers, 100 of each | stacking | 100 | 0.06 s |

The second is for `plan`.

| Stock | Needs | Limit | Outcome | Time |
|-|-|-:|-|-:|
| 144 resistors, 10 of each | 8, doubling from 1,234, within 100 ppm | 8 or 1,000 | 22 parts | 0.01 s |
| 144 resistors, 10 of each | 100, all different, within 1,000 ppm | 8 | 202 parts | 0.01 s |
| 144 resistors, one of each | 12 values and then the same 12, within 10,000 ppm | 3 | 36 parts | 0.01 s |
| 144 resistors, one of each | 8 of 1,234, within 1,000 ppm | 8 | 22 parts | 2 s |
| 144 resistors, one of each | 10 of 1,234, within 1,000 ppm | 8 | 28 parts | 11 s |
| 144 resistors, a million of each | 8 of those, each for a million copies | 8 | 22 parts a set | 2 s |
| 5 spacers, 50 of each | 21,785, exactly | 100 | 98 parts | 0.5 s |
| 87 gauge blocks, one of each | 700, exactly | 87 | Out of reach | 0.001 s |
| 87 gauge blocks, one of each | 68,315, 68,325 and 68,335, exactly | 6 or 87 | 16 parts | 0.5 s |
| 87 gauge blocks, one of each | Those and 68,345 | 6 | Runs short | 1.6 s |
| 87 gauge blocks, one of each | Those and 68,345 | 7 | 24 parts | 14 s |

A generous limit is free in three cases. A search that stops at an exact hit takes about as long as
it would with that length as its limit. A job only pays for the recipes that it has to try, and a
need's copies share one search. And if you only stack parts, and make every promise, both calls stop
at the length where every stack is too tall. They go on to the limit if a part can make a stack
smaller, as a negative shim or a resistor in parallel does, and may do so if your operation caps or
refuses stacks that are less than twice your target.

The search keeps tables of what up to half of a recipe's parts can make, however large they get. It
adds tables for more parts while each stays within `extra_table_size`. That's an optional last
argument of both calls, and is 250,000 entries by default.

### Slow jobs
A plan never gives up the fewest parts to be quick, and some searches take minutes or more.
- **Operations that refuse most pairs are slow,** since the search steps over those one at a time.
  Six gears out of 40 take two minutes, or 18 s if `extra_table_size` is a million. The monotonic
  promises can even cost time here, and six gears out of 25 take twice as long with them.
- **Each further need that wants the same scarce parts can multiply the time and the memory.** From
  one of each resistor, twelve needs of 1,234 take three minutes and 500 MB. So it is with different
  needs that use up most of the parts near them: two channels of 16 values take under a second, and
  two of 24 can take minutes. It's worse if they ask for many different numbers of copies.
- **The order of the list can change the time when needs compete.** One job asked for twelve values
  three times each, from one of each resistor. It took 0.4 s with equal needs together, and up to
  22 s shuffled. Needs that hardly compete are quick wherever they stand.
- **A need that takes a long recipe costs about as much as `closest` does.** If it competes with
  others, it costs that again each time that it's tried with other parts, and more if several such
  needs take turns.
- **A need with a generous limit is slow if it can't do without a part that a need with far more
  copies wants all of.** A long recipe for the few would beat one more part in each of the many, so
  those lengths have to be ruled out. Give such a need a limit that you'd really build.
- **A job that can't be done is slow if its limits are generous,** since it may have to try every
  length before it gives up on a need. For 8 parts out of 144 resistors, that won't end in practice.
