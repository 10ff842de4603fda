// What a person says about two items.

pub type Statement<T> = better(T, T) | tied(T, T)

Statement<T: Shown> is Shown {
  fn text(self) -> Text {
    match self {
      :better(left, right) => "{left} > {right}"
      :tied(left, right) => "{left} ~ {right}"
    }
  }
}

pub fn Statement.left<T: Copy>(self) -> T {
  match self {
    :better(left, _) | :tied(left, _) => left
  }
}

pub fn Statement.right<T: Copy>(self) -> T {
  match self {
    :better(_, right) | :tied(_, right) => right
  }
}

// Whether this is one of the statements, counting a tie either way round.
internal fn Statement.is_among<T: Key + Copy>(self, statements: Set<Statement<T>>) -> Bool {
  statements.has(self) or (self is :tied(left, right) and statements.has(:tied(right, left)))
}

// Returns the same statement about other items.
internal fn Statement.map<T, U>(self, f: fn(T) -> U) -> Statement<U> {
  match self {
    :better(left, right) => :better(f(left), f(right))
    :tied(left, right) => :tied(f(left), f(right))
  }
}
