// Why a hint is right about a detour, and why a solution can really be played.
part of attempt

spec fn is_best_finish(attempt: Attempt, best: [Link]) -> Bool {
  attempt.could_become(best) and every other: List<Link> {
    if attempt.could_become(other) { best.size <= other.size }
  }
}

proof fn repeat_is_detour(attempt: Attempt, best: List<Link>) {
  require is_best_finish(attempt, best) and not has_no_repeats(best)
  claim attempt.has_detour() and attempt.challenge.shortest.size < best.size

  prove every second in 0..best.size {
    every first in 0..second {
      if best[first].person == best[second].person {
        attempt.has_detour() and attempt.challenge.shortest.size < best.size
      }
    }
  } by {
    chains.repeat_has_shortcut(attempt.challenge.people.value, best, first, second)
    shorter_is_detour(attempt, best, chains.shortcut(best, first, second))
  }
}

proof fn shorter_is_detour(attempt: Attempt, best: [Link], better: List<Link>) {
  require is_best_finish(attempt, best) and attempt.challenge.is_solved_by(better)
  require better.size < best.size and better[0] == best[0]
  claim attempt.has_detour() and attempt.challenge.shortest.size < best.size
}

// Marking the rest of a solution's people finishes the chain, though the game picks the years.
// This and the next function are here for their claims, and the game never calls them.
pub fn can_be_finished(start: Attempt, solution: [Link]) -> Bool {
  proved require start.could_become(solution) and has_no_repeats(solution)
  claim result

  var attempt = copy start
  for index in start.chain.size..solution.size {
    invariant attempt.challenge == start.challenge and attempt.chain.size == index

    // Each person has learned the story at least as soon as they do in the solution.
    invariant every i in 0..index {
      attempt.chain[i].person == solution[i].person
        and attempt.chain[i].scene.year <= solution[i].scene.year
    }

    prove attempt.could_join(solution[index].person, solution[index].scene)
    if not attempt.mark(solution[index].person) { return false }
  }

  attempt.is_solved() and attempt.chain.size == solution.size
}

pub fn shortest_can_be_played(challenge: Challenge) -> Bool {
  claim result

  proof shortest_has_no_repeats(challenge)
  can_be_finished(Attempt.new(challenge), challenge.shortest)
}
