// The timed check that any large pool has to pass.

import preferences { Finding, Pool, Vote }
import ./timer { check }

// Pools the votes, lists the overruled findings, and explains the first and the last `count` of
// those.
pub fn check_pool(step: Str, votes: [Vote<Int>], count: Size) {
  check("pool: {step}", () => {
    pool = Pool.of_weighted(votes)
    overruled = pool.overruled()
    votes.all(vote => vote.ranking.items().all(item => pool.ranking.has(item)))
      and (overruled.first_items(count) + overruled.last_items(count)).all(weakest => {
        pool.circle_for(weakest.statement) is some(circle)
          and circle.steps.any(each => each == weakest or is_turned_round(each, weakest))
          and circle.steps.all(each => each.margin >= weakest.margin)
      })
  })
}

fn is_turned_round(step: Finding<Int>, tie: Finding<Int>) -> Bool {
  tie.statement is :tied(a, b) and step == Finding { statement: :tied(b, a), margin: tie.margin }
}
