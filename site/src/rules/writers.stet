// The players, in the order that they take turns.

pub table Writer | called: Str {
  you            | "You"
  marge          | "Marge"
  sal            | "Sal"
}
