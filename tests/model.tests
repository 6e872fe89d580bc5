// A model that tries everything and ignores every promise, and the checks that the tests share.

import random
import spareparts { Expression, Goal, Kit, Operation, Part, Recipe }

// A value, and how many of each part went into it.
pub data Made<T: Owned> { value: T, used: List<Int> }

// Two values are only taken to be the same if they're spelled alike, since `==` can't tell 0.0 from
// -0.0.
pub trait Spelled { spelling(self) -> Text }

pub Int is Spelled {
  fn spelling(self) -> Text { "{self}" }
}

pub F64 is Spelled {
  fn spelling(self) -> Text { "{@bits()}" }
}

type Table<T: Owned> = Map<(Text, List<Int>), Made<T>>

// Returns the distance of everything that can be built, for each number of parts from 1 up.
pub fn all_distances<T: Owned + Copy + Equal + Spelled, D: Owned>(
  kit: Kit<T>,
  goal: Goal<T, D>,
  max_parts: Int,
) -> List<List<D>> {
  all_made(kit, max_parts)
    .map(of_size => of_size.map(made => goal.distance(made.value, goal.target)))
}

// Returns everything that can be built, for each number of parts from 1 up.
pub fn all_made<T: Owned + Copy + Equal + Spelled>(
  kit: Kit<T>,
  max_parts: Int,
) -> List<List<Made<T>>> {
  var by_size: List<Table<T>> = [Map()]
  for size in 1..=max_parts {
    var table: Table<T> = Map()
    for position, part in kit.stock {
      used = List.filled_by(kit.stock.size, at => Int(at == position))
      if size == 1 and part.quantity > 0 { add(edit table, part.value, used) }
    }

    for left_size in 1..size {
      for _, left in by_size[left_size] {
        for _, right in by_size[size - left_size] { add_joins(kit, left, right, edit table) }
      }
    }

    by_size.push(table)
  }

  by_size[1..].map(table => table.values())
}

fn add<T: Owned + Copy + Spelled>(edit table: Table<T>, value: T, used: [Int]) {
  table[(value.spelling(), copy used)] = Made { value, used }
}

fn add_joins<T: Owned + Copy + Equal + Spelled>(
  kit: Kit<T>,
  left: Made<T>,
  right: Made<T>,
  edit table: Table<T>,
) {
  for at, part in kit.stock {
    if left.used[at] + right.used[at] > part.quantity { return }
  }

  used = List.filled_by(kit.stock.size, at => left.used[at] + right.used[at])
  for operation in kit.operations {
    if operation.apply(left.value, right.value) is some(value) and is_number(value) {
      add(edit table, value, used)
    }
  }
}

pub fn is_number<T: Equal>(value: T) -> Bool { value == value }

// Returns the number of parts and the distance of each recipe that should be listed.
pub fn to_list<D: Owned + Copy + Ordered>(distances: [List<D>]) -> List<(Int, D)> {
  var listed = List<(Int, D)>()
  for at, of_size in distances {
    least = of_size.filter(is_number).min() else continue
    if listed.all(((_, distance)) => least < distance) { listed.push((at + 1, least)) }
  }

  listed
}

// Follows a recipe as its user would, taking each piece out of the stock.
pub fn build<T: Owned + Copy + Equal>(edit kit: Kit<T>, expression: Expression) -> T? {
  match expression {
    :part(position) => {
      if kit.stock[position].quantity == 0 { return none }
      kit.stock[position].quantity -= 1
      kit.stock[position].value
    }
    :join(operation, left, right) => {
      (a, b) = (try build(edit kit, left), try build(edit kit, right))
      value = try kit.operations[operation].apply(a, b)
      if is_number(value) { value } else { none }
    }
  }
}

fn piece_total<T: Owned>(kit: Kit<T>) -> Int { kit.stock.sum(part => Int(part.quantity)) }

// Each recipe can be built from the stock, and is just what it says it is.
pub fn expect_true_recipes<T: Owned + Copy + Equal + Spelled, D: Owned + Equal>(
  kit: Kit<T>,
  goal: Goal<T, D>,
  recipes: [Recipe<T, D>],
) {
  for recipe in recipes {
    var rest = copy kit
    expect build(edit rest, recipe.expression) is some(value)
      and value.spelling() == recipe.value.spelling()
    expect goal.distance(recipe.value, goal.target) == recipe.distance
    expect piece_total(kit) - piece_total(rest) == recipe.part_count
  }
}

// Compares `closest` with the model that tries everything.
pub fn expect_agreement<T: Owned + Copy + Ordered + Spelled, D: Owned + Copy + Ordered>(
  kit: Kit<T>,
  goal: Goal<T, D>,
  max_parts: Int,
) {
  expect_closest_of(all_distances(kit, goal, max_parts), kit, goal, max_parts)
}

// Compares `closest` with any model's distances, which are for each number of parts from 1 up.
pub fn expect_closest_of<T: Owned + Copy + Ordered + Spelled, D: Owned + Copy + Ordered>(
  distances: [List<D>],
  kit: Kit<T>,
  goal: Goal<T, D>,
  max_parts: Int,
) {
  expected = to_list(distances)
  for extra_table_size in [0, 100, 1_000_000] {
    recipes = spareparts.closest(kit, goal, max_parts, extra_table_size)
    expect recipes.map(recipe => (recipe.part_count, recipe.distance)) == expected
    expect_true_recipes(kit, goal, recipes)
  }
}

// Returns `count` of the operations, in a random order.
pub fn some_of<T: Owned + Copy>(
  edit rng: random.Rng,
  take operations: List<Operation<T>>,
  count: Int,
) -> List<Operation<T>> {
  rng.shuffle(edit operations)
  operations[..count]
}

// Now and then a part is out of stock.
pub fn random_stock<T: Owned + Copy>(
  edit rng: random.Rng,
  values: [T],
  kinds: Int,
  max_quantity: Int,
) -> List<Part<T>> {
  List.filled_by(kinds, _ => Part<T> {
    value: values[rng.below(values.size)],
    quantity: if rng.below(10) == 0 { 0 } else { 1 + rng.below(max_quantity) },
  })
}
