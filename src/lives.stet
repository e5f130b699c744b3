// What the cemetery records of a person: their years, and where they spent them.

pub const first_year = 1530
pub const last_year = 2025

// Childhood ends at this age, when people may leave home, and those born elsewhere arrive.
pub const adult_age = 19

pub type Year = Int where first_year <= it <= last_year

// A person's position in the cemetery's list of lives.
pub type Person = Size

// A home, a school or a place of work, by its position in the town's list of places.
pub type Place = u8

pub type Role = child | householder | lodger | elder | pupil | teacher | worker

pub table Sex | they: Str | them: Str | their: Str {
  female      | "she"     | "her"     | "her"
  male        | "he"      | "him"     | "his"
}

// A run of years at one place. It includes both `from` and `to`.
pub data Stay { place: Place, role: Role, from: Year, to: Year } where from <= to

pub data Life {
  given_name: Text,
  surname: Text,
  sex: Sex,
  born: Year,
  died: Year,
  stays: List<Stay>,
  parents: List<Person> = [],
  spouse: Person? = none,
} where born <= died and stays.all(stay => born <= stay.from and stay.to <= died)

pub fn Life.name(self) -> Text { "{@given_name} {@surname}" }

pub fn Stay.is_home(self) -> Bool { @role is :child | :householder | :lodger | :elder }

pub fn Stay.includes(self, place: Place, year: Year) -> Bool {
  @place == place and @from <= year <= @to
}

pub fn Stay.overlaps(self, other: Stay) -> Bool {
  @place == other.place and @from <= other.to and other.from <= @to
}

// The screens have room for four homes and four other stays, with a digit for each, and for a bar
// of under a hundred years.
pub spec fn Life.fits_screen(self) -> Bool {
  @stays.count(stay => stay.is_home()) <= 4
    and @stays.count(stay => not stay.is_home()) <= 4
    and @died - @born < 100
}

pub spec fn are_in_birth_order(people: [Life]) -> Bool {
  every i in 1..people.size { people[i - 1].born <= people[i].born }
}
