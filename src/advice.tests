import ./samples { life, story, village }

fn after_marking(people: [Person]) -> Attempt {
  others = [life(1700, [(0, 1700, 1707)]), life(1765, [(1, 1765, 1770)])]
  challenge = Challenge.of(Frozen.of(village() + others), story(2)) else panic("it has a solution")
  var attempt = Attempt.new(challenge)
  for person in people { _ = attempt.mark(person) }
  attempt
}

test "an empty chain asks for a witness" {
  attempt = after_marking([])
  expect verdict(attempt, 0) == "Saw it in 1707 at Quay School, aged 17. Enter begins with her."
  expect verdict(attempt, 1) == "Was there, but at 6 was too young to remember it."
  expect verdict(attempt, 2) == "Not a witness. Begin with someone who was at Quay School in 1707."
}

test "each refusal has its reason" {
  attempt = after_marking([0, 1])
  expect verdict(attempt, 0) == "Saw it in 1707 at Quay School, and is in your chain."
  expect verdict(attempt, 1) == "Heard it in 1708 at Quay School, and is in your chain."
  expect verdict(attempt, 2) == "Ann could tell her in 1751 at The Ferry. Enter marks her."
  expect verdict(attempt, 3) == "Never shared a place with Ann in the same year."
  expect verdict(attempt, 4) == "Was never alive at the same time as Ann."
  expect verdict(attempt, 5) == "Last met Ann in 1707, but she can only tell it after 1708."
  expect verdict(attempt, 6) == "Last met Ann in 1770, but at 5 was too young to remember."
}

test "only those who could tell the target are said to have met them" {
  attempt = after_marking([])
  expect [0, 1, 2, 3, 4].filter(person => met_target(attempt, person)) == [2]
}

fn hint_after(people: [Person]) -> Text {
  attempt = after_marking(people)
  hint_text(attempt, attempt.hint() else panic("it isn't solved"))
}

test hint_after {
  []        => "Try Ann, who is on a shortest chain."
  [0]       => "Try Ann, who is on a shortest chain."
  [0, 1]    => "Try Ann to finish in 4, or step back with u to do better."
  [0, 3]    => "This is a dead end. Press u to take the last person back."
  [0, 2, 1] => "Someone earlier in your chain is better placed. Press u to step back."
}
