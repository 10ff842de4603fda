// What a ranking can say about two items.

// How one item compares with another. Tied items are equally good, so whatever beats one beats the
// other. Incomparable items are those on which there's no view.
pub type Verdict = better | worse | tied | incomparable

// A way to make one verdict out of two.
pub type Rule = agreement | priority | product

pub fn Rule.apply(self, first: Verdict, second: Verdict) -> Verdict {
  match self {
    :agreement => if first == second { first } else { :incomparable }
    :priority => if first == :tied { second } else { first }
    :product => match (first, second) {
      (:tied, verdict) | (verdict, :tied) => verdict
      else => if first == second { first } else { :incomparable }
    }
  }
}
