// What a person says about two items.

pub type Statement<T> = better(T, T) | tied(T, T)

Statement<T: Shown> is Shown {
  fn text(self) -> Text {
    match self {
      :better(left, right) => "{left} > {right}"
      :tied(left, right) => "{left} ~ {right}"
    }
  }
}

pub fn Statement.left<T: Copy>(self) -> T {
  match self {
    :better(left, _) | :tied(left, _) => left
  }
}

pub fn Statement.right<T: Copy>(self) -> T {
  match self {
    :better(_, right) | :tied(_, right) => right
  }
}

// Returns the same statement about other items.
internal fn Statement.map<T, U>(self, f: fn(T) -> U) -> Statement<U> {
  match self {
    :better(left, right) => :better(f(left), f(right))
    :tied(left, right) => :tied(f(left), f(right))
  }
}
