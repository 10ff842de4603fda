import preferences { InvalidWeight, Pool, Ranking, Statement, Tally, Vote }
import ./model { all_pairs }
import ./panel { Panel }

// Reads a ranking such as "a > b ~ c".
fn ranking_of(line: Str) -> Ranking<Text> {
  words: List<Text> = line.words().map(word => copy word)
  var said = List<Statement<Text>>()
  for at in 1..words.size by 2 {
    (left, right) = (words[at - 1], words[at + 1])
    said.push(if words[at] == ">" { :better(left, right) } else { :tied(left, right) })
  }

  Ranking.of(said, words[..1])
}

// Reads rankings such as "a > b ×2; b ~ c".
fn pool_of(lines: Str) -> Pool<Text> {
  Pool.of_weighted(lines.split(';').map(line => {
    (said, times) = line.cut_text("×")
    weight = times else return Vote { ranking: ranking_of(said) }
    Vote { ranking: ranking_of(said), weight: weight.to_int() else panic("a weight is a number") }
  }))
}

test "a tally has the weight behind each view, stated or implied" {
  pool = pool_of("a > b > c; a > c > b; b > a > c")
  expect pool.tally("a", "b") == Tally { better: 2, worse: 1, tied: 0 }
  expect pool.tally("b", "a") == Tally { better: 1, worse: 2, tied: 0 }
  expect pool.tally("a", "c") == Tally { better: 3, worse: 0, tied: 0 }
  expect pool_of("a ~ c ~ b ×5; b > a ×2").tally("a", "b") == Tally { better: 0, worse: 2, tied: 5 }
}

test "a ranking that lacks an item abstains, and only two different items have a tally" {
  pool = pool_of("a ~ b; b > c; d")
  expect pool.tally("a", each("c", "d")) == Tally { better: 0, worse: 0, tied: 0 }
  expect pool.tally("a", each("a", "z")) is none and pool.tally("z", "a") is none
}

test "the first weight that isn't from 1 to a billion is refused" {
  expect pool_of("a > b > c ×4; b > c > a ×0; c > a > b ×-1") fails InvalidWeight {
    position: 1,
    weight: 0,
  }

  weight = each(Int.min_value(), -1, 0, 1_000_000_001, Int.max_value())
  expect pool_of("a > b ×{weight}") fails InvalidWeight { position: 0, weight }
  expect "{InvalidWeight { position: 1, weight: 0 }}"
    == "the ranking at position 1 (counting from 0) has the weight 0, "
      + "which isn't from 1 to 1,000,000,000"
}

test "the largest weights add up exactly" {
  votes = List.filled(10, Vote { ranking: ranking_of("a > b"), weight: 1_000_000_000 })
  expect Pool.of_weighted(votes).tally("a", "b") == Tally { better: 10_000_000_000 }
}

test "tallies are those of the model" (panel: Panel) {
  (pool, model) = (panel.pool(), panel.model())
  copies = Pool.of(panel.votes().flat_map(vote => List.filled(vote.weight, vote.ranking)))
  for (a, b) in all_pairs() {
    expect pool.tally(a, b) == model.tally(a, b) and copies.tally(a, b) == model.tally(a, b)
  }
}
