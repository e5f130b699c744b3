// The chain that a player is marking.
import ./chains { ends_with, grows_from, has_no_repeats, is_from_witness, leaves_out }
import ./challenge { Challenge }
import ./lives { Life, Person }
import ./search
import ./telling { Link, Scene, could_learn, could_tell }

part proofs/attempt

pub type Attempt {
  pub readonly challenge: Challenge,
  pub readonly chain: List<Link> = [],
  // This is true from when the player asks for a hint until they take back the witness.
  pub readonly is_hinted: Bool = false,
}
  // Whatever the player does, their chain keeps the rules.
  claim @chain.is_empty()
    or is_from_witness(@challenge.people.value, @challenge.story.event, @chain)

  // Nobody is in it twice, and it never goes on past the target.
  claim has_no_repeats(@chain)
  claim every index in 0..@chain.size - 1 { @chain[index].person != @challenge.target }

  // Each listener heard it at the first chance, so the people alone decide the whole chain.
  claim every index in 1..@chain.size {
    is_first_chance(@challenge.people.value, @chain[index - 1], @chain[index])
  }

spec fn is_first_chance(people: [Life], told: Link, heard: Link) -> Bool {
  telling.first_chance(people[told.person], told.scene.year, people[heard.person]) == heard.scene
}

pub type Hint =
  | next(Person, total: Int)  // The best chain from here goes through them, and has `total` people.
  | dead_end

// Where a chain would break. With no teller, the listener would be first, and isn't a witness.
pub data Gap { teller: Person?, listener: Person }

pub fn Attempt.new(challenge: Challenge) -> Attempt { Attempt { challenge } }

pub fn Attempt.people(self) -> [Life] { @challenge.people.value }

pub fn Attempt.life(self, person: Person) -> read Life { @challenge.people.value[person] }

pub fn Attempt.link_of(self, person: Person) -> Link? {
  @chain.first_where(link => link.person == person)
}

pub fn Attempt.position_of(self, person: Person) -> Size? {
  @chain.find_where(link => link.person == person)
}

pub fn Attempt.is_solved(self) -> Bool {
  claim result == ends_with(@chain, @challenge.target)

  // The player can never beat the chain that's called shortest.
  claim if result { @challenge.shortest.size <= @chain.size }

  @chain.last() is some(link) and link.person == @challenge.target
}

// The chain is unfinished, the person isn't in it, and they could learn the story at this scene.
pub spec fn Attempt.could_join(self, person: Person, scene: Scene) -> Bool {
  people = @challenge.people.value
  person < people.size
    and not ends_with(@chain, @challenge.target)
    and (every link in @chain { link.person != person })
    and if @chain.last() is some(teller) {
      teller.person < people.size
        and could_tell(people[teller.person], teller.scene.year, people[person], scene)
    } else {
      scene == @challenge.story.event and could_learn(people[person], scene)
    }
}

// `solution` solves the challenge, begins with the player's chain, and has nobody twice.
pub spec fn Attempt.could_become(self, solution: [Link]) -> Bool {
  @challenge.is_solved_by(solution)
    and has_no_repeats(solution)
    and @chain.size <= solution.size
    and solution[..@chain.size] == @chain
}

// Returns when and where the person would learn the story, if they can be marked next.
pub fn Attempt.chance_for(self, person: Person) -> Scene? {
  claim if result is some(scene) { @could_join(person, scene) }
  claim every scene: Scene {
    if @could_join(person, scene) { result is some(first) and first.year <= scene.year }
  }

  if @is_solved() or @link_of(person) is not none { return none }
  if @chain.last() is some(teller) {
    return telling.first_chance(@life(teller.person), teller.scene.year, @life(person))
  }

  event = @challenge.story.event
  if telling.is_witness(@life(person), event) { event } else { none }
}

// Adds the person to the chain, or returns false if the story can't pass to them.
pub fn Attempt.mark(edit self, person: Person) -> Bool {
  claim identical(@challenge, old @challenge) and @is_hinted == old @is_hinted
  claim every scene: Scene {
    if (old self).could_join(person, scene) { result }
  }

  claim if result {
    (old self).chance_for(person) is some(scene) and @chain == old @chain + [Link { person, scene }]
  } else {
    @chain == old @chain
  }

  scene = @chance_for(person) else return false
  @chain.push(Link { person, scene })
  true
}

// Takes the last person off the chain, and returns who that was.
pub fn Attempt.take_back(edit self) -> Person? {
  claim identical(@challenge, old @challenge)
  claim if (old @chain).last() is some(last) {
    result == last.person and @chain + [last] == old @chain
  } else {
    result is none and @chain.is_empty()
  }

  claim @is_hinted == (old @is_hinted and (old @chain).size != 1)

  if @chain.size == 1 { @is_hinted = false }
  @chain.pop()?.person
}

// The story could pass along all of the others in their order, in some years or other.
pub spec fn Attempt.could_spare(self, position: Int) -> Bool {
  any other: List<Link> {
    leaves_out(other, @chain, position)
      and is_from_witness(@challenge.people.value, @challenge.story.event, other)
  }
}

// Marks everyone else again, since they may now hear the story sooner, later or never.
// It fails at the first who would never hear it.
pub fn Attempt.without(self, position: Size) -> Attempt {
  require position < @chain.size
  claim if succeeds {
    leaves_out(result.chain, @chain, position)
      and result.challenge == @challenge
      and result.is_hinted == @is_hinted
  }

  claim if @chain.size > 1 { succeeds == @could_spare(position) }

  others = @chain[..position] + @chain[position + 1..]
  var rest = Attempt { challenge: @challenge, is_hinted: @is_hinted }
  for index, link in others {
    invariant rest.chain.size == index
      and every i in 0..index { rest.chain[i].person == others[i].person }

    // Each person has learned the story at least as soon as they could in any other way.
    invariant every other: List<Link> {
      if leaves_out(other, @chain, position)
          and is_from_witness(@challenge.people.value, @challenge.story.event, other) {
        every i in 0..index { rest.chain[i].scene.year <= other[i].scene.year }
      }
    }

    if not rest.mark(link.person) {
      fail Gap { teller: rest.chain.last()?.person, listener: link.person }
    }
  }

  rest
}

pub fn Attempt.note_hint(edit self) { @is_hinted = true }

// Says whether this chain should take the place of its story's best, which may be none.
pub fn Attempt.beats(self, best: Attempt?) -> Bool {
  claim result == (@is_solved() and if best is some(other) { @rank() < other.rank() } else { true })

  if not @is_solved() { return false }
  other = best else return true
  @chain.size < other.chain.size
    or (@chain.size == other.chain.size and other.is_hinted and not @is_hinted)
}

// A lower rank is better. Hints count against a chain, but for less than one more person does.
pub spec fn Attempt.rank(self) -> Int {
  2 * @chain.size + if @is_hinted { 1 } else { 0 }
}

// The player could mark the person next, and go on to finish with `total` people.
pub spec fn Attempt.could_finish(self, person: Person, total: Int) -> Bool {
  any solution: List<Link> {
    @could_become(solution)
      and @chain.size < solution.size == total
      and solution[@chain.size].person == person
  }
}

// Returns none once the challenge is solved.
pub fn Attempt.hint(self) -> Hint? {
  claim if result is none { ends_with(@chain, @challenge.target) }
  claim if result is some(:next(person, total)) { @could_finish(person, total) }

  // It's a dead end exactly when nothing that the player could mark would reach the target.
  claim (result == :dead_end) == every solution: List<Link> { not @could_become(solution) }

  // Nobody could finish from here with fewer people than a hint says.
  claim if result is some(:next(_, total)) {
    total >= @challenge.shortest.size and every other: List<Link> {
      if @could_become(other) { total <= other.size }
    }
  }

  // A player who can still equal the shortest chain is never sent back, or led astray.
  claim every solution: List<Link> {
    if @could_become(solution) and @chain.size < solution.size == @challenge.shortest.size {
      result is some(:next(_, total)) and total == solution.size
    }
  }

  if @is_solved() { return none }
  best = @best_finish() else return :dead_end
  :next(best[@chain.size].person, best.size)
}

// Returns a shortest solution that begins with the player's chain, and has nobody twice.
fn Attempt.best_finish(self) -> List<Link>? {
  claim if result is some(best) { @could_become(best) }
  claim every other: List<Link> {
    if @could_become(other) { result is some(best) and best.size <= other.size }
  }

  teller = @chain.last() else return @challenge.shortest
  marked = @chain.map(link => link.person)
  prove every other: List<Link> {
    if @could_become(other) {
      grows_from(@challenge.people.value, [teller], marked, other[@chain.size - 1..])
        and ends_with(other[@chain.size - 1..], @challenge.target)
    }
  }

  rest = try search.shortest(@challenge.people.value, [teller], @challenge.target, barred: marked)
  @chain + rest[1..]
}
