// The players, in the order that they take turns.

pub table Writer | called: Str | whose: Str {
  you            | "You"       | "your"
  marge          | "Marge"     | "Marge’s"
  sal            | "Sal"       | "Sal’s"
}
