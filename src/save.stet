// What's kept between sittings. A save only says who was marked. They're marked again when it's
// read, so no save can get a chain past the rules.
import json { Json }
import ./attempt { Attempt }
import ./challenge { Challenge }
import ./lives { Person }

// `last_changed` is a position in `stories`, which are in the menu's order.
pub data Save { cemetery: u32, last_changed: Size, stories: List<Progress> }
pub data Progress { chain: Marks, best: Marks? }
pub data Marks { people: List<Person>, is_hinted: Bool }

pub Save is Json { is_saved = true }

// Why a save can't be used.
pub table Flaw     | message: Str {
  cut_short        | "is cut short"
  malformed        | "is malformed"
  other_cemetery   | "is another cemetery's"
  impossible_chain | "has a chain that couldn't have been marked"
  unfinished_best  | "has an unfinished best"
}

pub fn Save.decode(contents: [u8]) -> Save {
  claim every save: Save {
    if contents == json.encode(save).bytes { succeeds and result == save }
  }

  json.decode_saved<Save>(contents) catch e {
    could_be_completed =
      contents.is_empty() or json.complete_partial(contents.utf8_lossy()) is not none
    fail if e.cause is :not_json and could_be_completed { Flaw.cut_short } else { Flaw.malformed }
  }
}

pub fn Marks.of(attempt: Attempt) -> Marks {
  Marks { people: attempt.chain.map(link => link.person), is_hinted: attempt.is_hinted }
}

pub fn Marks.replay(self, challenge: Challenge) -> Attempt {
  claim if succeeds { result.challenge == challenge and Marks.of(result) == self }

  // Any chain that could have been marked is accepted, and comes back as it was.
  claim every original: Attempt {
    if original.challenge == challenge and Marks.of(original) == self {
      succeeds and result == original
    }
  }

  var attempt = Attempt.new(challenge)
  if @is_hinted { attempt.note_hint() }
  for index, person in @people {
    invariant every original: Attempt {
      if original.challenge == challenge and Marks.of(original) == self {
        attempt.chain == original.chain[..index]
      }
    }

    if person >= attempt.people().size or not attempt.mark(person) { fail Flaw.impossible_chain }
  }

  attempt
}

pub fn Progress.of(attempt: Attempt, best: Attempt?) -> Progress {
  Progress { chain: Marks.of(attempt), best: best.map(finished => Marks.of(finished)) }
}

// Returns the story's chain and its best.
pub fn Progress.replay(self, challenge: Challenge) -> (Attempt, Attempt?) {
  claim if succeeds {
    result.0.challenge == challenge
      and not result.0.beats(result.1)
      and if result.1 is some(kept) { kept.challenge == challenge and kept.is_solved() }
  }

  claim every chain: Attempt {
    every kept: Attempt? {
      if self == Progress.of(chain, kept)
          and chain.challenge == challenge
          and not chain.beats(kept)
          and (if kept is some(finished) {
            finished.challenge == challenge and finished.is_solved()
          }) {
        succeeds and result.0 == chain and result.1 == kept
      }
    }
  }

  attempt = @chain.replay(challenge)
  var best: Attempt? = none
  if @best is some(marks) {
    finished = marks.replay(challenge)
    if not finished.is_solved() { fail Flaw.unfinished_best }
    best = finished
  }

  if attempt.beats(best) { best = attempt }
  (attempt, best)
}
