import bitset { BitSet }
import /finding { Finding }
import /weakest_steps { find_weakest_steps }
import /statement { Statement }

type Item = Int where 0 <= it <= 5
type Margin = Int where 1 <= it <= 8
data Drawn { statement: Statement<Item>, margin: Margin }
type Findings = List<Drawn> where it.size <= 16

fn weakest_of(findings: [Finding<Item>]) -> BitSet {
  find_weakest_steps(findings, Set<Item>.of([5, 4, 3, 2, 1, 0]))
}

// Each statement is stronger than the next.
fn weakest_in_order(statements: [Statement<Item>]) -> List<Size> {
  weakest_of(List.filled_by(statements.size, at => Finding {
    statement: statements[at],
    margin: 99 - at,
  })).list()
}

test "ties alone make no circle" {
  expect weakest_in_order([:tied(0, 1), :tied(1, 2), :tied(2, 0)]).is_empty()
}

test "a tie that hangs on a circle is on one, but a preference that leads off it isn't" {
  expect weakest_in_order([:better(0, 1), :tied(2, 0), :better(1, 2), :tied(0, 3), :better(0, 4)])
    == [2, 3]
}

fn can_reach(statements: [Statement<Item>], from: Item, to: Item) -> Bool {
  var reached = Set.of([from])
  for _ in statements {
    for said in statements {
      if reached.has(said.left()) { reached.add(said.right()) }
      if said is :tied(left, right) and reached.has(right) { reached.add(left) }
    }
  }

  reached.has(to)
}

test "a finding is on a circle if those no weaker lead to a preference, and back to it" (
  drawn: Findings,
) {
  var findings = drawn.map(each => Finding<Item> { statement: each.statement, margin: each.margin })
  findings.sort_with((a, b) => a.strength() > b.strength())
  weakest = weakest_of(findings)
  for at, finding in findings {
    usable =
      findings.filter(each => each.strength() >= finding.strength()).map(each => each.statement)
    expect weakest.has(at) == usable.any(other => {
      other is :better(high, low)
        and can_reach(usable, finding.statement.right(), high)
        and can_reach(usable, low, finding.statement.left())
    })
  }
}
