// Why nobody has more stays than a memorial has room for. Each kind of home comes once at most,
// and so does school, and nobody has more than three jobs.
part of town

spec fn times_as(stays: [Stay], role: Role) -> Int { stays.count(stay => stay.role == role) }

spec fn jobs_had(life: Life) -> Int {
  times_as(life.stays, :worker) + times_as(life.stays, :teacher)
}

spec fn is_within_limits(life: Life) -> Bool {
  life.died - life.born < 100
    and times_as(life.stays, :child) <= 1
    and times_as(life.stays, :lodger) <= 1
    and times_as(life.stays, :householder) <= 1
    and times_as(life.stays, :elder) <= 1
    and times_as(life.stays, :pupil) <= 1
    and jobs_had(life) <= 3
}

spec fn are_distinct(living: [Resident]) -> Bool {
  every later in 0..living.size {
    every earlier in 0..later { living[earlier].person != living[later].person }
  }
}

spec fn ends_in(life: Life, post: Post, year: Int) -> Bool {
  any stay in life.stays {
    stay.place == post.place and stay.role == post.role and stay.to == year
  }
}

// Recording the post either lengthens last year's stay, or adds one that there's room for.
spec fn has_room(life: Life, post: Post, year: Int) -> Bool {
  ends_in(life, post, year - 1)
    or if post.role is :worker | :teacher {
      jobs_had(life) < 3
    } else {
      times_as(life.stays, post.role) == 0
    }
}

spec fn is_fit_home(home: Post, life: Life, age: Int) -> Bool {
  match home.role {
    :child => true
    :lodger => age >= adult_age
    :householder => life.spouse is not none
    :elder => age >= elder_age
    :pupil | :teacher | :worker => false
  }
}

spec fn is_fit_post(post: Post, age: Int) -> Bool {
  post.role is :worker | :teacher or (post.role is :pupil and age >= school_age)
}

// The year can be recorded, and whatever began a role that they've had can't happen again.
spec fn is_ready(resident: Resident, life: Life, year: Int) -> Bool {
  age = year - life.born
  (if resident.home is some(home) {
    is_fit_home(home, life, age) and has_room(life, home, year)
  } else {
    true
  })
    and (if resident.post is some(post) {
      is_fit_post(post, age) and has_room(life, post, year)
    } else {
      true
    })
    and (times_as(life.stays, :pupil) == 0 or age > school_age)
    and (times_as(life.stays, :lodger) == 0 or age > adult_age)
    and (times_as(life.stays, :householder) == 0 or life.spouse is not none)
    and (times_as(life.stays, :elder) == 0 or resident.home?.role == :elder)
}

spec fn could_set_up_home(people: [Life], living: [Resident], index: Size) -> Bool {
  living.get(index) is some(resident)
    and resident.home?.role != :elder
    and resident.person < people.size
    and times_as(people[resident.person].stays, :householder) == 0
}

proof fn roles_add_up(stays: [Stay]) {
  claim stays.count(stay => stay.is_home())
    == times_as(stays, :child)
      + times_as(stays, :lodger)
      + times_as(stays, :householder)
      + times_as(stays, :elder)
  claim stays.count(stay => not stay.is_home())
    == times_as(stays, :pupil) + stays.count(stay => stay.role is :worker | :teacher)
  claim stays.count(stay => stay.role is :worker | :teacher)
    == times_as(stays, :worker) + times_as(stays, :teacher)
}
