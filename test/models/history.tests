// Rankings that were made in several steps, each beside the model that took the same steps.

import preferences { Ranking, Statement }
import ./model { Item, Model, Person, all_pairs, model_within }

pub type Step =
  | agree(Person)
  | merge(Person)
  | break_ties(Person)
  | stack(Person)
  | leave_out(Item)
  | score([i8; 7])
  | score_within([Item; 7], Item)

type Steps = List<Step> where it.size <= 3

pub data History { start: Person, steps: Steps }

// `quoted` has the statements that a refusal should quote the ranking by.
pub data Made { ranking: Ranking<Item>, model: Model, quoted: List<Statement<Item>> }

pub fn History.made(self) -> Made {
  var made = stated_by(@start)
  for step in @steps { made = made.after(step) }

  made
}

pub fn stated_by(person: Person) -> Made {
  Made { ranking: person.ranking(), model: person.model(), quoted: person.statements() }
}

fn unstated(ranking: Ranking<Item>, facts: [(Item, Item)]) -> Made {
  Made { ranking, model: Model { facts: Set.of(facts) }, quoted: ranking.fewest_statements() }
}

// A merge that the model refuses is skipped.
pub fn Made.after(self, step: Step) -> Made {
  facts = @model.facts.keys()
  match step {
    :agree(person) => {
      other = person.model()
      unstated(
        @ranking.agreement(person.ranking_of_all()),
        facts.filter(((a, b)) => a == b or @model.compare(a, b) == other.compare(a, b)),
      )
    }
    :merge(person) => {
      model = @model.merge(person.model()) else return self
      Made {
        ranking: @ranking.merge(person.ranking()),
        model,
        quoted: @quoted + person.statements(),
      }
    }
    :break_ties(person) => {
      unstated(
        @ranking.break_ties(person.ranking()),
        @model.break_ties(person.model()).facts.keys(),
      )
    }
    :stack(person) => {
      upper = person.model().facts.filter(((a, b)) => not @model.has(a) and not @model.has(b))
      across = all_pairs().filter(((a, b)) => upper.has((a, a)) and @model.has(b))
      unstated(
        person.ranking().filter(item => not @ranking.has(item)).stack_above(@ranking),
        upper.keys() + across + facts,
      )
    }
    :leave_out(dropped) => unstated(
      @ranking.filter(item => item != dropped),
      facts.filter(((a, b)) => a != dropped and b != dropped),
    )
    :score(scores) => unstated(
      Ranking.by_score(@ranking.items(), item => scores[item]),
      all_pairs().filter(((a, b)) => @model.has(a) and @model.has(b) and scores[a] >= scores[b]),
    )
    :score_within(scores, tolerance) => unstated(
      Ranking.by_score_within(@ranking.items(), item => 2 * scores[item], tolerance),
      model_within(@ranking.items(), scores.map(score => 2 * score), tolerance).facts.keys(),
    )
  }
}
