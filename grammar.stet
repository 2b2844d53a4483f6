// The grammatical terms that rules and callers share.

// Russian grammars call the locative "prepositional".
pub type Case = nominative | genitive | dative | accusative | instrumental | locative | vocative
pub type Role = given | patronymic | family
pub type Gender = male | female

internal fn Gender.other(self) -> Gender {
  claim result != self

  match self {
    :male => :female
    :female => :male
  }
}
