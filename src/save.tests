import ./app { App }
import ./cemetery { Cemetery }
import ./samples

test "every chain that can be marked comes back as it was, and no other is accepted" (
  seed: u32,
  picks: List<u8>,
  is_hinted: Bool,
) {
  var attempts = samples.hamlet_attempts(seed)
  for edit attempt in attempts {
    if is_hinted { attempt.note_hint() }
    expect Marks.of(attempt).replay(attempt.challenge) == attempt
  }

  // A hamlet has six people, so one of these isn't buried there.
  marks = Marks { people: picks.map(pick => Int(pick) % 7), is_hinted }
  if attempts.is_empty() or attempts.any(attempt => Marks.of(attempt) == marks) { return }
  expect marks.replay(attempts[0].challenge) fails Flaw.impossible_chain
}

fn App.follow_hints(edit self, count: Int) {
  for _ in 0..count {
    @ask_for_hint()
    @mark()
  }
}

// The Flood has a best and two marked, and the Elephant has one marked.
fn played() -> App {
  var app = App.new(Cemetery.new(1))
  app.follow_hints(3)
  app.take_back()
  app.story = 1
  app.follow_hints(1)
  app
}

fn read_back(cemetery: Cemetery, text: Str) -> App { App.restore(cemetery, Save.decode(text)) }

test "a game comes back with its chains, hints and bests, on the story that last changed" {
  var app = played()
  app.story = 5
  back = read_back(app.cemetery, json.encode(app.to_save()))
  expect back.attempts == app.attempts and back.bests == app.bests
  expect back.story == 1 and back.screen is :menu and back.to_save() == app.to_save()
}

test "a story changes by a mark, a first hint or taking someone back, and by nothing else" {
  var app = played()
  app.story = 0
  app.ask_for_hint()
  app.story = 2
  app.take_back()
  app.go_to_target()
  app.mark()
  expect app.to_save().last_changed == 1

  app.ask_for_hint()
  expect app.to_save().last_changed == 2
  app.story = 0
  app.take_back()
  expect app.to_save().last_changed == 0
  app.story = 3
  app.open_story()
  app.mark()
  expect app.to_save().last_changed == 3
}

test "a save is cut short wherever it's cut" {
  contents = json.encode(played().to_save()).into_bytes()
  for size in 0..contents.size { expect Save.decode(contents[..size]) fails Flaw.cut_short }
}

test "a save with anything missing, unknown or out of range is malformed" {
  app = played()
  text = json.encode(app.to_save())
  unplayed = `,{"chain":{"people":[],"is_hinted":false}}`
  for damaged in [
    "[]",
    "Dear diary",
    text + text,
    text.replace(`"best"`, `"bust"`),
    text.replace(`,"is_hinted":true`, ""),
    text.replace(`"people":[]`, `"people":[-1]`),
    text.replace(`"last_changed":1`, `"last_changed":8`),
    text.replace("{unplayed}]", "]"),
    text.replace("{unplayed}]", "{unplayed}{unplayed}]"),
  ] {
    expect read_back(app.cemetery, damaged) fails Flaw.malformed
  }
}

test "a save is refused if it's another cemetery's, or if a chain or a best breaks the rules" {
  app = played()
  expect App.restore(app.cemetery, Save { ..app.to_save(), cemetery: 42 }) fails Flaw.other_cemetery

  [matthew, nora, elsie] =
    app.cemetery.challenges[0].shortest.map(link => link.person) else panic("the Flood takes three")
  impossible: List<List<Person>> = [
    [matthew, elsie],
    [nora, elsie],
    [matthew, nora, matthew],
    [matthew, nora, elsie, elsie - 1],
    [app.people().size],
  ]
  for people in impossible {
    var with_chain = app.to_save(), with_best = app.to_save()
    with_chain.stories[0].chain.people = people
    with_best.stories[0].best = Marks { people, is_hinted: false }
    expect App.restore(app.cemetery, with_chain) fails Flaw.impossible_chain
    expect App.restore(app.cemetery, with_best) fails Flaw.impossible_chain
  }

  for size in 0..=2 {
    var save = app.to_save()
    save.stories[0].best = Marks { people: [matthew, nora][..size], is_hinted: false }
    expect App.restore(app.cemetery, save) fails Flaw.unfinished_best
  }
}

test "a finished chain in a save that has no best becomes the best" {
  app = played()
  var save = app.to_save()
  save.stories[0].chain = save.stories[0].best.take() else panic("the Flood has a best")
  expect App.restore(app.cemetery, save).bests == app.bests
}
