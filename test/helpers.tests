// Short ways to write an example's ranking, and to read its refusal.

import preferences { Ranking }

// Ranks the names by `by_score`, or by `by_score_within` if it's given a tolerance.
pub fn scored(scores: [(Text, Int)], within: Int? = none) -> Ranking<Text> {
  score_of = Map<Text, Int>.of_pairs(copy scores)
  tolerance = within else return Ranking<Text>.by_score(score_of.keys(), name => score_of[name])
  Ranking<Text>.by_score_within(score_of.keys(), name => score_of[name], tolerance)
}

// Returns the text of the call's refusal, or none if it isn't refused.
pub fn refusal_text<R, E: Shown>(call: fn() -> R fails E) -> Text? {
  _ = call() catch refusal { return "{refusal}" }
  none
}
