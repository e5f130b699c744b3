// The state of the game, and what the player can do to it. This knows nothing about the terminal or
// the disk.
import ./attempt { Attempt, Gap, Hint }
import ./cemetery { Cemetery }
import ./chains { leaves_out }
import ./inscription
import ./lens { Lens }
import ./lives { Life, Person }
import ./save { Flaw, Marks, Progress, Save }
import ./scroll { Scroll }
import ./telling { Link }

// A reply to the last key, which is shown until the screen gets another.
pub type Notice = refused | cannot_drop(Gap) | hint(Hint)

pub type Screen =
  | menu
  | story               // It's the scroll until the story's chain is finished, and then its ending.
  | best(Attempt)       // This is shown as an ending that can only be read.
  | help(over: Screen)  // Closing it goes back to the screen that it covers.

pub type App {
  pub readonly cemetery: Cemetery,
  // There's an attempt for each story, and `story` is the position of the current one.
  pub readonly attempts: List<Attempt>,
  pub story: Size = 0,
  // Each story's best finished attempt, if it has had one.
  pub readonly bests: List<Attempt?>,
  last_changed: Size = 0,
  pub readonly screen: Screen = :menu,
  pub is_asking_to_quit: Bool = false,
  pub scroll: Scroll,
  pub readonly lens: Lens = :everyone,
  pub notice: Notice? = none,
  // Which journey is told, once the challenge is solved.
  pub tells_shortest: Bool = false,
}
  // Whatever the player does, they're playing this cemetery's challenges.
  claim @attempts.size == @cemetery.challenges.size
    and every story, attempt in @attempts { attempt.challenge == @cemetery.challenges[story] }

  // A best always reaches its own story's target.
  claim @bests.size == @attempts.size and every story, kept in @bests {
    if kept is some(best) {
      best.challenge == @cemetery.challenges[story] and best.is_solved()
    }
  }

  // A finished chain is never better than its story's best.
  claim every story, attempt in @attempts { not attempt.beats(@bests[story]) }
  claim @last_changed < @attempts.size

  // Nothing that the player does loses a best, lengthens it, or adds hints to one of the same size.
  claim every method {
    @bests.size == (old @bests).size and every story, kept in old @bests {
      if kept is some(before) { @bests[story] is some(now) and now.rank() <= before.rank() }
    }
  }

pub fn App.new(cemetery: Cemetery) -> App {
  App {
    cemetery,
    attempts: cemetery.challenges.map(challenge => Attempt.new(challenge)),
    bests: List.filled(cemetery.challenges.size, none),
    scroll: Scroll.new(cemetery.people.value),
  }
}

// Starts at the menu, on the story that last changed.
pub fn App.restore(cemetery: Cemetery, save: Save) -> App {
  // Whatever a game saves is accepted, and brings back all of its chains, hints and bests.
  claim every game: App {
    if game.cemetery == cemetery and game.to_save() == save {
      succeeds
        and result.attempts == game.attempts
        and result.bests == game.bests
        and result.story == game.last_changed
    }
  }

  if save.cemetery != cemetery.number { fail Flaw.other_cemetery }
  if not (save.last_changed < save.stories.size == cemetery.challenges.size) { fail Flaw.malformed }

  var attempts = List<Attempt>(), bests = List<Attempt?>()
  for story, challenge in cemetery.challenges {
    invariant every game: App {
      if game.cemetery == cemetery and game.to_save() == save {
        attempts == game.attempts[..story] and bests == game.bests[..story]
      }
    }

    (attempt, best) = save.stories[story].replay(challenge)
    attempts.push(attempt)
    bests.push(best)
  }

  story = save.last_changed
  App { ..App.new(cemetery), attempts, bests, story, last_changed: story }
}

pub fn App.to_save(self) -> Save {
  stories = List.filled_by(@attempts.size, story => Progress.of(@attempts[story], @bests[story]))
  Save { cemetery: @cemetery.number, last_changed: @last_changed, stories }
}

// Nothing differs from `before`, except the question about quitting.
pub spec fn App.has_same_game(self, before: App) -> Bool {
  identical(self, App { ..before, is_asking_to_quit: @is_asking_to_quit })
}

// Goes to the current story, where its chain was left.
pub fn App.open_story(edit self) {
  claim @attempts == old @attempts

  @screen = :story
  @tells_shortest = false
  @look_through(:everyone)
  @go_to_teller()
}

// Shows the current story's best as an ending, if it has one.
pub fn App.open_best(edit self) {
  claim @attempts == old @attempts and @bests == old @bests
  claim if @bests[@story] is some(kept) {
    @screen == :best(kept)
  } else {
    identical(self, old self)
  }

  best = @bests[@story] else return
  @screen = :best(best)
  @tells_shortest = false
}

pub fn App.toggle_help(edit self) {
  @screen = if @screen is :help(covered) { covered } else { :help(@screen) }
}

pub fn App.go_to_menu(edit self) { @screen = :menu }

// Goes back to the stories, and offers the next one.
pub fn App.finish_story(edit self) {
  claim @attempts == old @attempts

  @go_to_menu()
  @story = (@story + 1) % @attempts.size
}

pub fn App.people(self) -> [Life] { @cemetery.people.value }

pub fn App.attempt(self) -> read Attempt {
  // The lives on the scroll are the ones that the challenge was proved on.
  claim result.challenge.people.value == @people()

  @attempts[@story]
}

// With --no-save, this is what q asks about losing. A hint on an empty chain isn't worth asking
// about there, since it could only count against a chain in this sitting.
pub fn App.has_chain_or_best(self) -> Bool {
  claim result
    == ((any attempt in @attempts { attempt.chain.size > 0 })
      or any best in @bests { best is not none })

  @attempts.any(attempt => not attempt.chain.is_empty()) or @bests.any(best => best is not none)
}

// With saving on, this is what q has to keep. It includes a hint on an empty chain, since that
// still counts against the chain at the next start.
pub fn App.has_progress(self) -> Bool {
  claim result == (@has_chain_or_best() or any attempt in @attempts { attempt.is_hinted })

  @has_chain_or_best() or @attempts.any(attempt => attempt.is_hinted)
}

pub fn App.move_years(edit self, years: Int) { @scroll.move_years(@cemetery.people.value, years) }

pub fn App.look_through(edit self, lens: Lens) {
  @lens = lens
  @scroll.show(lens.rows(@attempt()))
}

// Shows everyone who was ever at one of the selected person's places, by its number on their
// memorial.
pub fn App.look_at_stay(edit self, number: Int) {
  stay = inscription.listed_stays(@people()[@scroll.selected()]).get(number - 1) else return
  @look_through(:place(stay.place))
}

fn App.go_to(edit self, person: Person) {
  claim if person < @people().size { @scroll.selected() == person }

  if not @scroll.rows.has(person) { @look_through(:everyone) }
  @scroll.select(person)
}

pub fn App.go_to_target(edit self) { @go_to(@attempt().challenge.target) }

// Selects the last person in the chain, or the eldest witness if it's empty.
fn App.go_to_teller(edit self) {
  @go_to(@attempt().chain.last()?.person else Lens.listeners.rows(@attempt())[0])
}

// Selects whoever is before the selected person in the chain. If nobody is, it goes to the teller.
pub fn App.go_to_previous(edit self) {
  claim identical(self, App { ..old self, scroll: @scroll, lens: @lens })

  // It goes round from the first person to the last, and to the last from anyone else.
  spec chain = (old self).attempt().chain
  spec person = (old self).scroll.selected()
  claim every i in 1..chain.size {
    if chain[i].person == person { @scroll.selected() == chain[i - 1].person }
  }

  claim if chain.last() is some(last) and every i in 1..chain.size { chain[i].person != person } {
    @scroll.selected() == last.person
  }

  if @attempt().position_of(@scroll.selected()) is some(position) and position > 0 {
    @go_to(@attempt().chain[position - 1].person)
  } else {
    @go_to_teller()
  }
}

// Every story but the current one has the chain that it had `before`.
spec fn App.keeps_other_chains(self, before: App) -> Bool {
  @story == before.story
    and @attempts.size == before.attempts.size
    and every story, attempt in @attempts { story == @story or attempt == before.attempts[story] }
}

pub fn App.mark(edit self) {
  claim @keeps_other_chains(old self)
  claim @attempt().is_hinted == (old self).attempt().is_hinted

  // It marks the person who was selected, if the story can pass to them.
  spec person = (old self).scroll.selected()
  claim if (old self).attempt().chance_for(person) is some(scene) {
    @attempt().chain == (old self).attempt().chain + [Link { person, scene }]
  } else {
    @attempts == old @attempts and @notice == :refused
  }

  // A best changes exactly when this mark finishes a chain that beats it.
  claim every story, before in old @bests {
    @bests[story]
      == if story == @story and @attempt() != (old self).attempt() and @attempt().beats(before) {
        @attempt()
      } else {
        before
      }
  }

  if @attempts[@story].mark(@scroll.selected()) {
    if @attempts[@story].beats(@bests[@story]) { @bests[@story] = @attempts[@story] }
    @last_changed = @story
    @look_through(:listeners)
  } else {
    @notice = :refused
  }
}

pub fn App.take_back(edit self) {
  claim @keeps_other_chains(old self) and @bests == old @bests

  spec before = (old self).attempt().chain
  claim @attempt().chain == before[..max(before.size - 1, 0)]
  claim @attempt().is_hinted == ((old self).attempt().is_hinted and before.size != 1)

  person = @attempts[@story].take_back() else return
  @last_changed = @story
  @tells_shortest = false
  @look_through(:listeners)
  @go_to(person)
}

// Drops the selected person from an unfinished chain, unless the others need them.
pub fn App.drop_selected(edit self) {
  claim @keeps_other_chains(old self) and @bests == old @bests

  spec before = (old self).attempt()
  spec person = (old self).scroll.selected()

  // Nobody is added or reordered, and nobody but the selected person is removed.
  claim @attempt() == before or any position, link in before.chain {
    link.person == person and leaves_out(@attempt().chain, before.chain, position)
  }

  claim if before.is_solved() or before.link_of(person) is none { identical(self, old self) }
  claim if not before.is_solved() and before.chain.last()?.person == person {
    @attempt().chain == before.chain[..before.chain.size - 1]
  }

  // Anyone earlier is dropped exactly when the others could do without them.
  claim every position in 0..before.chain.size - 1 {
    if not before.is_solved() and before.chain[position].person == person {
      if before.could_spare(position) {
        leaves_out(@attempt().chain, before.chain, position)
          and @scroll.selected() == person
          and @lens is :everyone
          and @last_changed == @story
      } else {
        @notice is some(:cannot_drop(_)) and identical(self, App { ..old self, notice: @notice })
      }
    }
  }

  // Only taking back the whole chain forgets a hint.
  claim if not @attempt().chain.is_empty() { @attempt().is_hinted == before.is_hinted }

  if @attempt().is_solved() { return }
  position = @attempt().position_of(@scroll.selected()) else return
  if position == @attempt().chain.size - 1 {
    @take_back()
    return
  }

  @attempts[@story] = @attempt().without(position) catch gap {
    @notice = :cannot_drop(gap)
    return
  }

  @last_changed = @story
  @look_through(:everyone)
}

pub fn App.ask_for_hint(edit self) {
  claim @keeps_other_chains(old self) and @attempt().chain == (old self).attempt().chain

  // No hint is shown without counting against the chain.
  spec given = (old self).attempt().hint()
  claim if given is none { identical(self, old self) } else { @attempt().is_hinted }

  // The hint that's shown is the one that was proved true.
  claim if given is some(proved_hint) { @notice == :hint(proved_hint) }

  // Enter then marks the person that the hint names.
  claim if given is some(:next(person, _)) { @scroll.selected() == person }

  hint = @attempt().hint() else return
  if not @attempt().is_hinted { @last_changed = @story }
  @attempts[@story].note_hint()
  @notice = :hint(hint)
  if hint is :next(person, _) { @go_to(person) } else { @go_to_teller() }
}
