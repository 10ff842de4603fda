import preferences { InvalidWeight, Pool, Ranking, Statement, Tally, Vote }
import random
import ./helpers { refusal_text, scored }
import ./models/history { History }
import ./models/model { Person, all_pairs, expect_same, was_said }
import ./models/panel { drawn_panel, is_weaker, shortest_circle, standing_among }

// Reads a ranking such as "a > b ~ c".
fn ranking_of(line: Str) -> Ranking<Text> {
  words: List<Text> = line.words().map(word => copy word)
  var said = List<Statement<Text>>()
  for at in 1..words.size by 2 {
    (left, right) = (words[at - 1], words[at + 1])
    said.push(if words[at] == ">" { :better(left, right) } else { :tied(left, right) })
  }

  Ranking.of(said, words[..1])
}

// Reads rankings such as "a > b ×2; b ~ c".
fn pool_of(lines: Str) -> Pool<Text> {
  Pool.of_weighted(lines.split(';').map(line => {
    (said, times) = line.cut_text("×")
    weight = times else return Vote { ranking: ranking_of(said) }
    Vote { ranking: ranking_of(said), weight: weight.to_int() else panic("a weight is a number") }
  }))
}

test "a tally has the weight behind each view, stated or implied" {
  pool = pool_of("a > b > c; a > c > b; b > a > c")
  expect pool.tally("a", "b") == Tally { better: 2, worse: 1, tied: 0 }
  expect pool.tally("b", "a") == Tally { better: 1, worse: 2, tied: 0 }
  expect pool.tally("a", "c") == Tally { better: 3, worse: 0, tied: 0 }
  expect pool_of("a ~ c ~ b ×5; b > a ×2").tally("a", "b") == Tally { better: 0, worse: 2, tied: 5 }
}

test "a ranking that lacks an item abstains, and only two different items have a tally" {
  pool = pool_of("a ~ b; b > c; d")
  expect pool.tally("a", each("c", "d")) == Tally { better: 0, worse: 0, tied: 0 }
  expect pool.tally("a", each("a", "z")) is none and pool.tally("z", "a") is none
}

test "the first weight that isn't from 1 to a billion is refused" {
  expect pool_of("a > b > c ×4; b > c > a ×0; c > a > b ×-1") fails InvalidWeight {
    position: 1,
    weight: 0,
  }

  weight = each(Int.min_value(), -1, 0, 1_000_000_001, Int.max_value())
  expect pool_of("a > b ×{weight}") fails InvalidWeight { position: 0, weight }
  expect "{InvalidWeight { position: 1, weight: 0 }}"
    == "the ranking at position 1 (counting from 0) has the weight 0, "
      + "which isn't from 1 to 1,000,000,000"
}

test "the largest weights add up exactly" {
  votes = List.filled(10, Vote { ranking: ranking_of("a > b"), weight: 1_000_000_000 })
  expect Pool.of_weighted(votes).tally("a", "b") == Tally { better: 10_000_000_000 }
}

test "tallies are those of the model" (seed: Int) {
  panel = drawn_panel(seed)
  (pool, model) = (panel.pool(), panel.model())
  copies = Pool.of(panel.votes().flat_map(vote => List.filled(vote.weight, vote.ranking)))
  for (a, b) in all_pairs() {
    expect pool.tally(a, b) == model.tally(a, b) and copies.tally(a, b) == model.tally(a, b)
  }
}

fn overruled_in(pool: Pool<Text>) -> List<Text> { pool.overruled().map(each => "{each}") }

fn no_view_on(items: Str) -> Ranking<Text> {
  Ranking<Text>.of([], items.words().map(word => copy word))
}

test "majorities that make no circle are all held" {
  pool = pool_of("a > b > c; a > c > b; b > a > c")
  expect pool.ranking == ranking_of("a > b > c") and pool.overruled().is_empty()
}

test "a circle loses its weakest step, or all of those that are equally weak" {
  pool = pool_of("a > b > c ×4; b > c > a ×3; c > a > b ×2")
  expect pool.ranking == ranking_of("a > b > c") and overruled_in(pool) == ["c > a (1)"]

  even = pool_of("a > b > c; b > c > a; c > a > b")
  expect even.ranking == no_view_on("a b c")
  expect overruled_in(even).sorted() == ["a > b (1)", "b > c (1)", "c > a (1)"]
}

test "a tie is only found where neither item has more weight" {
  expect pool_of("a ~ b ×2; a > b").ranking == ranking_of("a > b")
  expect pool_of("a > b; b > a; a ~ b").ranking == no_view_on("a b")
  expect pool_of("a > b; b > a; a ~ b").overruled().is_empty()
  expect pool_of("a > b; b > a; a ~ b ×2").ranking == ranking_of("a ~ b")
}

test "the result has every item in the order first met, and all that follows" {
  ranking = pool_of("a ~ b; b > c; d").ranking
  expect ranking.items() == ["a", "b", "c", "d"]
  expect ranking == ranking_of("a ~ b > c").merge(ranking_of("d"))
  expect pool_of("d; c > a; b > a").ranking.items() == ["d", "c", "a", "b"]
}

data Talk { speaker: Text, minutes: Int }

test "items can be records" {
  (brief, long) = (Talk { speaker: "ann", minutes: 5 }, Talk { speaker: "ann", minutes: 50 })
  ranking = Ranking<Talk>.of([:better(brief, long)])
  expect Pool.of([ranking, Ranking<Talk>.of([:tied(brief, long)])]).ranking == ranking
}

const constant_pool = Pool<Text>.of([ranking_of("a > b"), ranking_of("b > c"), ranking_of("c > a")])

test "a pool can be a constant" {
  expect constant_pool.circle_for(:better("a", "b")).map(circle => circle.steps.size) == 3
}

test "no rankings give an empty one" {
  pool = Pool<Text>.of([])
  expect pool.ranking.size() == 0 and pool.overruled().is_empty() and pool.tally("a", "b") is none
  expect Pool<Text>.of_weighted([]).ranking.size() == 0
}

test "ties give way to a preference of the same margin, but not of a smaller one" {
  pool = pool_of("a ~ b; b ~ c; a > c")
  expect pool.ranking == ranking_of("a > c").merge(ranking_of("b"))
  expect overruled_in(pool).sorted() == ["a ~ b (1)", "b ~ c (1)"]

  doubled = pool_of("a ~ b ×2; b ~ c ×2; a > c")
  expect doubled.ranking == ranking_of("a ~ b ~ c") and overruled_in(doubled) == ["a > c (1)"]
}

test "a preference's circle can use steps that are set aside too" {
  pool = pool_of("a > b ×3; b > c ×3; c > a ×3; b > d; d > a")
  expect pool.ranking == no_view_on("a b c d")
  expect overruled_in(pool)[..3].sorted() == ["a > b (3)", "b > c (3)", "c > a (3)"]
  expect overruled_in(pool)[3..].sorted() == ["b > d (1)", "d > a (1)"]
}

test "a tie's circle can't use a preference that was set aside, but can pass a tie twice" {
  pool = pool_of("a > b; b > c; c > a; a ~ d")
  expect pool.ranking == ranking_of("a ~ d").merge(no_view_on("b c"))
  expect overruled_in(pool).sorted() == ["a > b (1)", "b > c (1)", "c > a (1)"]

  tied = pool_of("a > b; b > c; c ~ a; a ~ d")
  expect tied.ranking == ranking_of("a > b > c").merge(ranking_of("d"))
  expect overruled_in(tied).sorted() == ["a ~ c (1)", "a ~ d (1)"]
}

test "a finding that's set aside isn't overruled if the result holds it anyway" {
  pool = pool_of("a > b; b > c; c > a ×2; a > d ×2; d > b ×2")
  expect pool.ranking == ranking_of("c > a > d > b") and overruled_in(pool) == ["b > c (1)"]
}

fn circle_in(lines: Str, said: Statement<Text>) -> Text? {
  pool_of(lines).circle_for(said).map(circle => circle.steps.map(step => "{step}").join(", "))
}

test "a preference's circle begins with it, and has each step's margin" {
  expect pool_of("a > b > c ×4; b > c > a ×3; c > a > b ×2")
      .circle_for(:better("c", "a"))
      .map(circle => "{circle}")
    == "these findings go round in a circle: c > a (1), a > b (3), b > c (5)"
  expect circle_in("a ~ b ×2; b ~ c ×2; a > c", :better("a", "c"))
    == "a > c (1), c ~ b (2), b ~ a (2)"
  expect circle_in("a > b ×3; b > c ×3; c > a ×3; b > d; d > a", :better("b", "d"))
    == "b > d (1), d > a (1), a > b (3)"
}

test "a tie's circle begins with a preference, and only passes the tie twice if it has to" {
  expect circle_in("a > b; b > c; c ~ a; a ~ d", each(:tied("a", "d"), :tied("d", "a")))
    == "a > b (1), b > c (1), c ~ a (1), a ~ d (1), d ~ a (1)"
  expect circle_in(each("a ~ c; a > b; b > c", "c ~ a; a > b; b > c"), :tied("a", "c"))
    == "a > b (1), b > c (1), c ~ a (1)"
}

test "only an overruled finding has a circle" {
  said: Statement<Text> = each(
    :better("a", "b"),
    :better("c", "a"),
    :better("c", "b"),
    :tied("b", "c"),
    :better("z", "a"),
  )
  expect circle_in("a > b; b > c; c > a ×2; a > d ×2; d > b ×2", said) is none
}

test "a ranking by close scores abstains on its gaps" {
  close = scored([("a", 10), ("b", 7), ("c", 4)], within: 3)
  pool = Pool.of_weighted([
    Vote { ranking: close, weight: 5 },
    Vote { ranking: ranking_of("c > b > a") },
  ])
  expect pool.tally("a", "b") == Tally { better: 0, worse: 1, tied: 0 }
  expect pool.tally("a", "c") == Tally { better: 5, worse: 1, tied: 0 }
  expect pool.ranking == ranking_of("a > c").merge(ranking_of("b"))
  expect overruled_in(pool).sorted() == ["b > a (1)", "c > b (1)"]
  expect pool.circle_for(:better("b", "a")).map(circle => "{circle}")
    == "these findings go round in a circle: b > a (1), a > c (4), c > b (1)"
}

test "a pool's result carries no margin into another pool" {
  pool = Pool.of([pool_of("a > b ×9; b > a").ranking, ranking_of("b > a")])
  expect pool.tally("a", "b") == Tally { better: 1, worse: 1, tied: 0 }
  expect pool.ranking == no_view_on("a b") and pool.overruled().is_empty()
}

test "a merge quotes a pool's result by its fewest statements" {
  (pooled, other) = (pool_of("a > b > c").ranking, ranking_of("c > a"))
  expect refusal_text(() => pooled.merge(other))
    == "the rankings contradict each other: a > b (first), b > c (first), c > a (second)"
}

test "the result and the overruled findings are those of the model" (seed: Int) {
  panel = drawn_panel(seed)
  (pool, model) = (panel.pool(), panel.model())
  result = model.result()
  expect_same(pool.ranking, result)
  items = Set.of(panel.votes().flat_map(vote => vote.ranking.items())).keys()
  expect pool.ranking.items() == items

  expected = model.findings().filter(each => match each.statement {
    :better(a, b) => result.compare(a, b) != :better
    :tied(a, b) =>
      result.compare(a, b) != :tied and items.first_where(it => it == a or it == b) == a
  })

  overruled = pool.overruled()
  expect overruled.size == expected.size and Set.of(overruled) == Set.of(expected)
  for at in 1..overruled.size { expect not is_weaker(overruled[at - 1], overruled[at]) }
}

test "each overruled finding is the weakest step of a shortest real circle" (seed: Int) {
  panel = drawn_panel(seed)
  (pool, findings) = (panel.pool(), panel.model().findings())
  standing = standing_among(findings)
  for weakest in pool.overruled() {
    circle = pool.circle_for(weakest.statement) else panic("it has a circle")
    said = circle.steps.map(step => step.statement)
    expect said[0] is :better(_, _) and was_said(weakest.statement, said)
    expect said.size
      == shortest_circle(weakest, if weakest.is_preference() { findings } else { standing })
    for at, step in circle.steps {
      expect step.statement.right() == said[(at + 1) % said.size].left()
      expect findings.has(step) and not is_weaker(step, weakest)
      expect weakest.is_preference() or standing.has(step)

      visits = said.count(each => each.left() == step.statement.left())
      passes = said.count(each => was_said(each, [step.statement]))
      expect visits <= if weakest.is_preference() { 1 } else { 2 }
      expect passes <= if step.is_preference() { 1 } else { 2 }
    }
  }
}

test "what every ranking holds is kept, however they disagree on the rest" (seed: Int) {
  panel = drawn_panel(seed)
  common = drawn_panel(seed +% 1).judges.first() else return
  votes = panel.judges.map(judge => {
    person = Person { said: common.person.said + judge.person.said, shown: [] }
    Vote { ranking: person.ranking(), weight: judge.weight }
  })

  pooled = Pool.of_weighted(votes).ranking
  if not votes.is_empty() {
    expect common.person.statements().all(said => pooled.holds(said))
  }
}

test "rankings that can be merged pool to their merge, however they were made" (
  histories: [History; 3],
  weights: [u8; 3],
) {
  votes = List.filled_by(3, at => {
    Vote { ranking: histories[at].made().ranking, weight: 1 + Int(weights[at]) }
  })

  merged = votes[0].ranking.merge(votes[1].ranking).merge(votes[2].ranking) catch _ { return }
  pool = Pool.of_weighted(votes)
  expect pool.ranking == merged and pool.overruled().is_empty()
}

test "the order of the rankings changes no verdict" (seed: Int) {
  var rng = random.new(seed), votes = drawn_panel(seed).votes()
  before = Pool.of_weighted(votes).ranking
  rng.shuffle(edit votes)
  expect Pool.of_weighted(votes).ranking == before
}
