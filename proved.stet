// Laws that hold of every ranking, however it was made. This file is only here for its proofs.

import ./chains { is_circle }
import ./closeness { is_close }
import ./preferences {
  Pool, Ranking, Statement, Vote, includes_what_follows, reconciled_are_held, remaining_are_found,
  reordered_is_included, unanimous_is_held,
}

pub proof fn is_transitive(ranking: Ranking<Int>, a: Int, b: Int, c: Int) {
  require ranking.is_at_least(a, b), ranking.is_at_least(b, c)

  claim ranking.is_at_least(a, c)
  claim ranking.ties(a, c) == (ranking.ties(a, b) and ranking.ties(b, c))
  claim ranking.prefers(a, c) == (ranking.prefers(a, b) or ranking.prefers(b, c))
}

// A tie is each item being at least as good as the other, and a gap is neither being so.
pub proof fn verdicts_are_distinct(ranking: Ranking<Int>, a: Int, b: Int) {
  claim (ranking.compare(a, b) is not none) == (ranking.has(a) and ranking.has(b))
  claim ranking.ties(a, a) == ranking.has(a)
  claim if ranking.compare(a, b) is some(verdict) {
    verdict == match (ranking.is_at_least(a, b), ranking.is_at_least(b, a)) {
      (true, true) => :tied
      (true, false) => :better
      (false, true) => :worse
      (false, false) => :incomparable
    }
  }
}

// A ranking puts no words in its author's mouth: whoever holds the statements holds all of it. So
// a pair that they could leave incomparable is never reported as a tie or a preference.
pub proof fn nothing_is_made_up(statements: [Statement<Int>], items: [Int], other: Ranking<Int>) {
  require other.holds_all(statements), every item in items { other.has(item) }

  claim if Ranking.of(statements, items) returns ranking { other.includes(ranking) }

  if Ranking.of(statements, items) returns ranking {
    includes_what_follows(other, ranking, statements)
  }
}

// Statements that could all be true, as they are in `_witness`, are never refused.
pub fn only_contradictions_are_refused(
  statements: [Statement<Int>],
  items: [Int],
  _witness: Ranking<Int>,
) -> Ranking<Int> {
  claim if _witness.holds_all(statements) { succeeds }

  Ranking.of(statements, items) catch refusal {
    proof if _witness.holds_all(statements) {
      circle_leads_down(_witness, refusal.circle, refusal.circle.size - 1)
    }

    fail refusal
  }
}

// Two rankings that could be reconciled, as they are in `_witness`, are always merged.
pub fn only_conflicts_are_refused(
  first: Ranking<Int>,
  second: Ranking<Int>,
  _witness: Ranking<Int>,
) -> Ranking<Int> {
  claim if _witness.includes(first) and _witness.includes(second) { succeeds }

  first.merge(second) catch refusal {
    spec circle = refusal.circle.map(step => step.statement)
    proof if _witness.includes(first) and _witness.includes(second) {
      circle_leads_down(_witness, circle, circle.size - 1)
    }

    fail refusal
  }
}

// The fewest statements give the same ranking back.
pub fn rebuilt(ranking: Ranking<Int>) -> Ranking<Int> {
  claim succeeds and result.includes(ranking) and ranking.includes(result)

  statements = ranking.fewest_statements()
  again = only_contradictions_are_refused(statements, ranking.items(), ranking)
  proof includes_what_follows(again, ranking, statements)
  proof includes_what_follows(ranking, again, statements)
  again
}

proof fn circle_leads_down(ranking: Ranking<Int>, circle: [Statement<Int>], at: Int) {
  require is_circle(circle), ranking.holds_all(circle), 0 <= at < circle.size

  claim ranking.prefers(circle[0].left(), circle[at].right())

  if at > 0 { circle_leads_down(ranking, circle, at - 1) }
}

// If the tie-breaker prefers no item of a tied group to another of that group, it stays tied.
pub proof fn unopposed_ties_stay(ranking: Ranking<Int>, tiebreaker: Ranking<Int>, member: Int) {
  require every a: Int, b: Int {
    if ranking.ties(member, a) and ranking.ties(member, b) { not tiebreaker.prefers(a, b) }
  }

  claim every other: Int {
    if ranking.ties(member, other) { ranking.break_ties(tiebreaker).ties(member, other) }
  }
}

// Tie-breakers that have the ranking's items and no gaps can be grouped either way.
pub proof fn full_tiebreakers_regroup(
  first: Ranking<Int>,
  second: Ranking<Int>,
  third: Ranking<Int>,
) {
  require every item: Int {
    second.has(item) == first.has(item) and third.has(item) == first.has(item)
  }

  require every a: Int, b: Int {
    second.compare(a, b) != :incomparable and third.compare(a, b) != :incomparable
  }

  claim every a: Int, b: Int {
    first.break_ties(second).break_ties(third).compare(a, b)
      == first.break_ties(second.break_ties(third)).compare(a, b)
  }
}

// A pool's result holds nothing that doesn't follow from its findings.
pub proof fn pools_make_nothing_up(pool: Pool<Int>) {
  claim pool.ranking.follows_from(pool.all_findings().map(each => each.statement))

  remaining_are_found(pool)
}

// In the next laws, `counts` is what `Pool.of` and `Pool.of_weighted` claim of their result.

// What all of the rankings hold is never lost.
pub proof fn pools_keep_what_all_hold(pool: Pool<Int>, votes: [Vote<Int>], said: Statement<Int>) {
  require pool.counts(votes), every vote in votes { vote.weight >= 1 }
  require votes.size > 0, every vote in votes { vote.ranking.holds(said) }

  claim pool.ranking.holds(said)

  unanimous_is_held(pool, votes, said)
}

// Rankings that could be reconciled, as they are in `wider`, pool to the least ranking that
// includes them all. That's what `merge` claims to give.
pub proof fn pools_equal_merges(pool: Pool<Int>, votes: [Vote<Int>], wider: Ranking<Int>) {
  require pool.counts(votes), every vote in votes { vote.weight >= 1 }
  require every vote in votes { wider.includes(vote.ranking) }

  claim every vote in votes { pool.ranking.includes(vote.ranking) }
  claim wider.includes(pool.ranking)

  reconciled_are_held(pool, votes, wider)
}

// The order of the rankings never changes a verdict.
pub proof fn pools_ignore_order(
  pool: Pool<Int>,
  votes: [Vote<Int>],
  other: Pool<Int>,
  reordered: [Vote<Int>],
) {
  require pool.counts(votes), other.counts(reordered), is_permutation(votes, reordered)

  claim every a: Int, b: Int { pool.ranking.compare(a, b) == other.ranking.compare(a, b) }

  reordered_is_included(pool, votes, other, reordered)
  reordered_is_included(other, reordered, pool, votes)
}

// Neither the order of the items nor a repeat changes a verdict.
pub proof fn tolerances_ignore_order(
  items: [Int],
  reordered: [Int],
  scores: Map<Int, Int>,
  tolerance: Int,
) {
  require every item: Int { items.has(item) == reordered.has(item) }

  claim if score_within(items, scores, tolerance) returns first
      and score_within(reordered, scores, tolerance) returns second {
    every a: Int, b: Int { first.compare(a, b) == second.compare(a, b) }
  }

  if score_within(items, scores, tolerance) returns first
      and score_within(reordered, scores, tolerance) returns second {
    prove every item: Int { first.has(item) == second.has(item) }
    prove every a in items {
      every b in items { first.prefers(a, b) == second.prefers(a, b) }
    }

    tolerances_keep_every_possible_tie(items, scores, tolerance, second)
    tolerances_keep_every_possible_tie(reordered, scores, tolerance, first)
    prove every a in items {
      every b in items { first.ties(a, b) == second.ties(a, b) }
    }
  }
}

pub proof fn tolerance_of_zero_changes_nothing(items: [Int], scores: Map<Int, Int>) {
  claim if score_within(items, scores, 0) returns ranking {
    every a: Int, b: Int {
      ranking.compare(a, b) == score_by(items, scores).compare(a, b)
    }
  }
}

// A tolerance never puts a lower score first, separates equal scores or ties distant ones.
pub proof fn tolerances_respect_scores(
  items: [Int],
  scores: Map<Int, Int>,
  tolerance: Int,
  a: Int,
  b: Int,
) {
  require items.has(a), items.has(b), scores.has(a), scores.has(b)

  claim if score_within(items, scores, tolerance) returns ranking {
    (if ranking.prefers(a, b) { scores[a] > scores[b] })
      and (if scores[a] == scores[b] { ranking.ties(a, b) })
      and (if ranking.ties(a, b) { is_close(scores[a], scores[b], tolerance) })
  }
}

// No tie is given up that could be kept: no `other` ranking with the same preferences has it. So
// if some ranking could tie every close pair, this one does.
pub proof fn tolerances_keep_every_possible_tie(
  items: [Int],
  scores: Map<Int, Int>,
  tolerance: Int,
  other: Ranking<Int>,
) {
  claim if score_within(items, scores, tolerance) returns ranking and every a in items {
    every b in items { other.prefers(a, b) == ranking.prefers(a, b) }
  } {
    every a in items {
      every b in items {
        if other.ties(a, b) { ranking.ties(a, b) }
      }
    }
  }
}

// A function that takes a closure is only proved for the closures that it's given. This one can
// stand for any choice of items.
pub fn keep_only(ranking: Ranking<Int>, kept: Set<Int>) -> Ranking<Int> {
  ranking.filter(item => kept.has(item))
}

// This one can stand for any way to give items an Int as their score.
pub fn score_by(items: [Int], scores: Map<Int, Int>) -> Ranking<Int> {
  Ranking.by_score(items, item => scores.get(item) else 0)
}

// The same for a Text, which the prover compares in another way.
pub fn score_by_text(items: [Int], scores: Map<Int, Text>) -> Ranking<Int> {
  Ranking<Int>.by_score(items, item => copy (scores.get(item) else ""))
}

// The same for Int scores with a tolerance.
pub fn score_within(items: [Int], scores: Map<Int, Int>, tolerance: Int) -> Ranking<Int> {
  Ranking.by_score_within(items, item => scores.get(item) else 0, tolerance)
}
