// Invents a cemetery by living through the town's history a year at a time.
import random { Rng }
import ./lives { Life, Person, Place, Role, Sex, Stay, Year, adult_age, first_year, last_year }
import ./names
import ./places { Quarter, site }

part proofs/town

const births_per_year = 9
const last_birth_year = 1960

// Where someone lives, learns or works.
data Post { place: Place, role: Role }

// Someone who's alive. They have no home until they've come to the town.
data Resident { person: Person, home: Post? = none, post: Post? = none }

// `year` is the first that hasn't been recorded on the memorials.
type Town { rng: Rng, year: Int, people: List<Life> = [], living: List<Resident> = [] }
  claim lives.are_in_birth_order(@people)
  claim every life in @people { life.born <= @year and is_within_limits(life) }
  claim are_distinct(@living)
  claim every resident in @living {
    resident.person < @people.size and is_ready(resident, @people[resident.person], @year)
  }

// Returns everyone who's buried in the town, in order of birth.
pub fn invent(take rng: Rng) -> List<Life> {
  claim lives.are_in_birth_order(result)
  claim every life in result { life.fits_screen() }

  var town = Town { rng, year: first_year }
  while town.year <= last_year {
    town.bury_dead()
    if town.year <= last_birth_year { town.add_births() }
    town.marry()
    for index in 0..town.living.size { town.move_house(index) }
    town.leave_posts()
    town.wind_down_trades()
    town.fill_posts()
    town.record_year()
  }

  prove every life in town.people { life.fits_screen() } by { roles_add_up(life.stays) }
  take town.people
}

fn Town.life(self, resident: Resident) -> read Life { @people[resident.person] }

fn Town.age(self, resident: Resident) -> Int { @year - @life(resident).born }

fn Town.is_widowed(self, resident: Resident) -> Bool {
  @life(resident).spouse is some(spouse) and @people[spouse].died < @year
}

fn Town.bury_dead(edit self) {
  @living.retain(resident => @people[resident.person].died >= @year)
}

fn Town.add_births(edit self) {
  var mothers = @living.filter(resident => {
    life = @life(resident)
    life.sex is :female
      and life.spouse is not none
      and not @is_widowed(resident)
      and @age(resident) <= 42
  })

  @rng.shuffle(edit mothers)

  // The others are born elsewhere, and will bring new surnames to the town.
  for _ in 0..births_per_year {
    @add_birth(if @rng.chance(0.88) { mothers.pop() } else { none })
  }
}

fn Town.add_birth(edit self, mother: Resident?) {
  // Someone who's still alive isn't in the cemetery.
  died = Year.of(@year + lifespan(edit @rng, is_native: mother is not none)) else return
  sex: Sex = if @rng.chance(0.5) { :female } else { :male }
  var resident = Resident { person: @people.size }
  var surname = names.surname(edit @rng), parents = List<Person>()
  if mother is some(parent) and @life(parent).spouse is some(father) and parent.home is some(home) {
    surname = @people[father].surname
    parents = [parent.person, father]
    resident.home = Post { place: home.place, role: :child }
  }

  taken = @living
    .filter(other => @life(other).surname == surname)
    .map(other => copy @life(other).given_name)
  given_name = names.given_name(edit @rng, sex, @year, taken)
  @people.push(Life { given_name, surname, sex, born: @year, died, stays: [], parents })
  @living.push(resident)
}

const elder_age = 66

fn lifespan(edit rng: Rng, is_native: Bool) -> Int {
  if is_native and rng.chance(0.08) { return rng.below(adult_age) }
  if rng.chance(0.25) { return adult_age + rng.below(36) }
  50 + rng.below(24) + rng.below(24)
}

fn Town.marry(edit self) {
  var brides = List<Size>(), grooms = List<Size>()
  for index, resident in @living {
    life = @life(resident)
    if life.spouse is not none or not 21 <= @age(resident) <= 38 { continue }
    if life.sex is :female { brides.push(index) } else { grooms.push(index) }
  }

  @rng.shuffle(edit grooms)
  for bride in brides {
    invariant every index in brides { could_set_up_home(@people, @living, index) }
    invariant every index in grooms { could_set_up_home(@people, @living, index) }

    if not @rng.chance(0.2) { continue }
    groom = grooms.pop() else return
    (wife, husband) = (@living[bride].person, @living[groom].person)
    if @people[wife].surname == @people[husband].surname { continue }

    house = @find_house(@living[groom])
    @wed(bride, husband, house)
    @wed(groom, wife, house)
  }
}

fn Town.wed(edit self, index: Size, spouse: Person, house: Place) {
  proved require could_set_up_home(@people, @living, index)

  @people[@living[index].person].spouse = spouse
  @living[index].home = Post { place: house, role: :householder }
}

fn Town.move_house(edit self, index: Size) {
  resident = @living[index]
  age = @age(resident)
  is_single = @life(resident).spouse is none
  role = resident.home?.role
  if age == adult_age and (role is none or @rng.chance(0.3)) {
    @living[index].home = Post { place: @find_house(resident), role: :lodger }
  } else if age >= elder_age
      and role != :elder
      and (is_single or @is_widowed(resident))
      and @rng.chance(0.08) {
    child = @living.first_where(
      other => @life(other).parents.has(resident.person) and other.home?.role == :householder
    )
    place = child?.home?.place else places.named("The Almshouse")
    @living[index].home = Post { place, role: :elder }
  }
}

// People mostly keep to their own quarter, so a story is slow to cross the town.
fn Town.choose_quarter(edit self, resident: Resident) -> Quarter {
  if resident.home is some(home) and @rng.chance(0.85) { return site(home.place).quarter }
  Quarter.all[@rng.below(Quarter.all.size)]
}

// Returns the emptiest of a few houses.
fn Town.find_house(edit self, resident: Resident) -> Place {
  quarter = @choose_quarter(resident)
  houses = places.all_where(house => house.kind is :home and house.quarter == quarter)
  @rng.sample(houses, 4).min_by(place => @living.count(other => other.home?.place == place))
    else panic("every quarter has houses")
}

const school_age = 6
const working_age = 14
const max_jobs = 3

fn Town.leave_posts(edit self) {
  for index in 0..@living.size {
    resident = @living[index]
    post = resident.post else continue
    age = @age(resident)
    is_leaving = if post.role is :pupil {
      age >= working_age
    } else {
      @rng.chance(if age >= 60 { 0.12 } else { 0.035 })
    }

    if is_leaving or not site(post.place).is_open(@year) { @living[index].post = none }
  }
}

// A dying trade takes nobody on in its last years, and keeps only its youngest hand. That's how
// the town comes to have a last lamplighter.
fn is_winding_down(place: Place, year: Year) -> Bool {
  site(place).kind is :trade and site(place).closes < last_year and year >= site(place).closes - 3
}

fn Town.wind_down_trades(edit self) {
  var kept = Set<Place>()
  for index in reverse 0..@living.size {
    post = @living[index].post else continue
    if not is_winding_down(post.place, @year) { continue }
    if kept.has(post.place) { @living[index].post = none }
    kept.add(post.place)
  }
}

fn Town.fill_posts(edit self) {
  var vacancies = List<Place>()
  for place in places.all_where(workplace => workplace.is_open(@year) and workplace.hands > 0) {
    if is_winding_down(place, @year) { continue }
    staff = @living.count(
      other => other.post is some(post) and post.place == place and post.role != :pupil
    )
    for _ in staff..site(place).hands { vacancies.push(place) }
  }

  var order = List.filled_by(@living.size, index => index)
  @rng.shuffle(edit order)
  for index in order {
    resident = @living[index]
    if resident.home is none or resident.post is not none { continue }
    if @age(resident) == school_age {
      @living[index].post = @find_school(resident)
    } else if @is_seeking_work(resident) {
      @living[index].post = @find_job(resident, edit vacancies)
    }
  }
}

// Schooling is rare at first, and is for everyone by 1880.
fn Town.find_school(edit self, resident: Resident) -> Post? {
  if @rng.between(1400, 1880) > @year { return none }
  quarter = @choose_quarter(resident)
  schools = places.all_where(
    school => school.kind is :school and school.quarter == quarter and school.is_open(@year)
  )
  Post { place: try schools.first(), role: :pupil }
}

fn Town.is_seeking_work(self, resident: Resident) -> Bool {
  claim if result { jobs_had(@people[resident.person]) < 3 }

  jobs = @life(resident).stays.count(stay => stay.role is :worker | :teacher)
  working_age <= @age(resident) <= 50 and jobs < max_jobs
}

fn Town.find_job(edit self, resident: Resident, edit vacancies: List<Place>) -> Post? {
  quarter = @choose_quarter(resident)
  may_teach = @age(resident) >= 21
  index = try vacancies.find_where(place => {
    site(place).quarter == quarter
      and (may_teach or site(place).kind is :trade)
      and not @life(resident).stays.any(stay => stay.place == place and stay.role != :pupil)
  })

  place = vacancies.remove(index)
  Post { place, role: if site(place).kind is :school { :teacher } else { :worker } }
}

fn Town.record_year(edit self) {
  for done, resident in @living {
    invariant every index, other in @living {
      is_ready(other, @people[other.person], if index < done { @year + 1 } else { @year })
    }

    record_resident(edit @people[resident.person], resident, @year)
  }

  @year += 1
}

fn record_resident(edit life: Life, resident: Resident, year: Year) {
  proved require is_within_limits(life) and is_ready(resident, life, year)
  claim is_within_limits(life) and is_ready(resident, life, year + 1) and life.born == old life.born

  if resident.home is some(home) { record(edit life, home, year) }
  if resident.post is some(post) { record(edit life, post, year) }
}

fn record(edit life: Life, post: Post, year: Year) {
  claim life.born == old life.born and life.died == old life.died and life.spouse == old life.spouse
  claim ends_in(life, post, year)
  claim every stay in old life.stays { stay.role == post.role or life.stays.has(stay) }
  claim every role: Role {
    times_as(life.stays, role)
      == times_as(old life.stays, role)
        + if role == post.role and not ends_in(old life, post, year - 1) { 1 } else { 0 }
  }

  current = life.stays.find_where(
    stay => stay.place == post.place and stay.role == post.role and stay.to == year - 1
  )
  if current is some(index) {
    // allow(slow-guard): a life has eight stays at most.
    life.stays[index].to = year
  } else {
    // allow(slow-guard): as above.
    life.stays.push(Stay { place: post.place, role: post.role, from: year, to: year })
  }
}
