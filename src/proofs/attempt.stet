// Why a solution can really be played.
part of attempt

// Marking the rest of a solution's people finishes the chain, though the game picks the years.
// This and the next function are here for their claims, and the game never calls them.
pub fn can_be_finished(start: Attempt, solution: [Link]) -> Bool {
  proved require start.could_become(solution)
  claim result

  var attempt = copy start
  for index in start.chain.size..solution.size {
    invariant attempt.challenge == start.challenge and attempt.chain.size == index

    // Each person has learned the story at least as soon as they do in the solution.
    invariant every i in 0..index {
      attempt.chain[i].person == solution[i].person
        and attempt.chain[i].scene.year <= solution[i].scene.year
    }

    prove attempt.could_join(solution[index].person, solution[index].scene)
    if not attempt.mark(solution[index].person) { return false }
  }

  attempt.is_solved() and attempt.chain.size == solution.size
}

pub fn shortest_can_be_played(challenge: Challenge) -> Bool {
  claim result

  can_be_finished(Attempt.new(challenge), challenge.shortest)
}
