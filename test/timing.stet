// What the scripts share, to check a call's answer and its time.

import preferences { Finding, Pool, Vote }
import tasks

// This is several times what the slowest check needs.
const time_limit = 10s

pub data WrongAnswer { step: Text }
pub data Stopped { step: Text, report: tasks.StopReport }

pub fn check(
  step: Str,
  is_right: concurrent fn() -> Bool fails preferences.Contradiction<Int> | preferences.Conflict<Int> | preferences.Overlap<Int> | preferences.InvalidWeight | preferences.InvalidTolerance,
) {
  start = Clock.monotonic()
  limits = tasks.Limits { cpu: :total(time_limit) }
  was_right = tasks.isolated(limits, () => is_right()) catch tasks.StopReport(report) {
    fail Stopped { step, report }
  }

  if not was_right { fail WrongAnswer { step } }
  Console.print("{step.pad_end(44)} {(Clock.monotonic() - start).ms()} ms")
}

pub fn numbers(from: Size, count: Size) -> List<Int> { List.filled_by(count, at => from + at) }

fn is_turned_round(step: Finding<Int>, tie: Finding<Int>) -> Bool {
  tie.statement is :tied(a, b) and step == Finding { statement: :tied(b, a), margin: tie.margin }
}

// Pools the votes, lists the overruled findings, and explains the first and the last `count` of
// those.
pub fn check_pool(step: Str, votes: [Vote<Int>], count: Size) {
  check("pool: {step}", () => {
    pool = Pool.of_weighted(votes)
    overruled = pool.overruled()
    votes.all(vote => vote.ranking.items().all(item => pool.ranking.has(item)))
      and (overruled.first_items(count) + overruled.last_items(count)).all(weakest => {
        pool.circle_for(weakest.statement) is some(circle)
          and circle.steps.any(each => each == weakest or is_turned_round(each, weakest))
          and circle.steps.all(each => each.margin >= weakest.margin)
      })
  })
}
