// Chooses the pairs of a ranking's items that a tally has to look at. The choice changes how long
// that takes, and never what's counted.

import ./order { Order }

// An item's position in a pool, and its group in one ranking.
pub type Entry = (Size, Size)

// The entries that each group's items are tried against. They always come in the ranking's order.
pub type Partners =
  // Every entry, whatever the group.
  | all(List<Entry>)
  // For each group, just the entries that it has a view on.
  | comparable(List<List<Entry>>)

// Making the lists costs much more for each preference than trying a pair with no view does, so
// it only pays if there are more than this many pairs for each preference. It's a rough figure: for
// 2,000 items in chains, the lists were slower at 16 pairs and quicker at 33.
const pairs_per_preference = 32

pub fn Partners.of(take entries: List<Entry>, order: Order) -> Partners {
  claim match result {
    :all(listed) => listed == old entries
    :comparable(lists) => are_comparable_with_each(lists, old entries, order)
  }

  // This estimates the work of making the lists. An entry goes on its own group's, and on that of
  // each group that it beats. Ties add nothing, since tied items share a list.
  listing_work = entries.sum(entry => 1 + order.count_beaten(entry.1))
  if listing_work < entries.size * entries.size / pairs_per_preference {
    :comparable(comparable_with_each(entries, order))
  } else {
    :all(entries)
  }
}

pub fn Partners.of_group(self, group: Size) -> [Entry] {
  match self {
    :all(entries) => entries[..]
    :comparable(lists) => lists[group][..]
  }
}

pub spec fn are_comparable_with_each(lists: [List<Entry>], entries: [Entry], order: Order) -> Bool {
  lists.size == order.size() and every group, listed in lists {
    listed == entries.filter(entry => order.compare(group, entry.1) != :incomparable)
  }
}

// Returns, for each group, the entries that aren't incomparable with it.
fn comparable_with_each(entries: [Entry], order: Order) -> List<List<Entry>> {
  claim are_comparable_with_each(result, entries, order)

  rivals = order.rivals()
  var comparable = List.filled(order.size(), List<Entry>())
  for at, entry in entries {
    invariant every group, listed in comparable {
      listed == entries[..at].filter(done => order.compare(group, done.1) != :incomparable)
    }

    spec before = comparable
    comparable[entry.1].push(entry)
    for count, rival in rivals[entry.1] {
      invariant every group, listed in comparable {
        listed
          == if group == entry.1 or rivals[entry.1][..count].has(group) {
            before[group] + [entry]
          } else {
            before[group]
          }
      }

      comparable[rival].push(entry)
    }
  }

  comparable
}
