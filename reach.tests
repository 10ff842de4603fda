type Item = Int where 0 <= it <= 5
type Statements = List<Statement<Item>> where it.size <= 16

fn reach_of(statements: [Statement<Item>]) -> Reach<Item> {
  var reach = Reach<Item>.new(Set.of([5, 4, 3, 2, 1, 0]))
  for said in statements { reach.add(said) }

  reach
}

test "ties alone make no circle" {
  expect not reach_of([:tied(0, 1), :tied(1, 2), :tied(2, 0)]).is_on_circle(:tied(2, 0))
}

test "a tie that hangs on a circle is on one, but a preference that leads off it isn't" {
  reach = reach_of([:tied(0, 3), :better(0, 4), :better(0, 1), :better(1, 2), :tied(2, 0)])
  expect reach.is_on_circle(:tied(0, 3)) and reach.is_on_circle(:better(1, 2))
  expect not reach.is_on_circle(:better(0, 4))
}

fn leads(statements: [Statement<Item>], from: Item, to: Item) -> Bool {
  var reached = Set.of([from])
  for _ in statements {
    for said in statements {
      if reached.has(said.left()) { reached.add(said.right()) }
      if said is :tied(left, right) and reached.has(right) { reached.add(left) }
    }
  }

  reached.has(to)
}

test "a statement is on a circle if it leads to a preference that leads back to it" (
  statements: Statements,
) {
  reach = reach_of(statements)
  for said in statements {
    expect reach.is_on_circle(said) == statements.any(other => {
      other is :better(high, low)
        and leads(statements, said.right(), high)
        and leads(statements, low, said.left())
    })
  }
}
