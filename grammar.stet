// The grammatical terms that rules and callers share.

// Russian grammars call the locative "prepositional".
pub type Case = nominative | genitive | dative | accusative | instrumental | locative | vocative
pub type Role = given | patronymic | family
pub type Gender = male | female

internal fn Gender.other(self) -> Gender {
  claim result != self

  match self {
    :male => :female
    :female => :male
  }
}

// The genders that something points to, which may be neither or both.
pub data Genders { male: Bool = false, female: Bool = false }

pub fn Genders.add(edit self, gender: Gender) {
  match gender {
    :male => @male = true
    :female => @female = true
  }
}

pub fn Genders.has(self, gender: Gender) -> Bool {
  match gender {
    :male => @male
    :female => @female
  }
}

pub fn Genders.is_empty(self) -> Bool { not @male and not @female }
pub fn Genders.has_both(self) -> Bool { @male and @female }

// Returns none if it has neither, or both.
pub fn Genders.only(self) -> Gender? {
  Gender.all.first_where(gender => @has(gender) and not @has_both())
}
