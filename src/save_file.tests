import file_details
import random { Rng }
import system { FakeDisk }
import extra/tui { Event }
import ./keys

with Fs, Disk, FileInfo, FileControl = FakeDisk.new()

const save_name = "saves/cemetery-1.json"

fn on_disk() -> List<u8>? { Fs.files.get(save_name) }

fn saved_game(cemetery: Cemetery) -> App {
  find_game(save_name, cemetery)?.game else panic("there's a save")
}

fn mark_one(edit app: App, edit file: SaveFile) {
  app.ask_for_hint()
  app.mark()
  file.save_changes(app)
}

// Starts again with no save, and marks one person.
fn begin(cemetery: Cemetery, lock: SaveLock) -> (App, SaveFile) {
  io.remove(save_name)
  var (app, file) = load(lock, cemetery)
  mark_one(edit app, edit file)
  expect file.status is :saved
  (app, file)
}

test "nothing is written until something changes, even after a failure" {
  lock = SaveLock.acquire("saves", 1)
  after_opening = Fs.changes_tried
  var (app, file) = load(lock, Cemetery.new(1))
  app.open_story()
  file.save_changes(app)
  expect Fs.changes_tried == after_opening

  Fs.free_bytes = 0
  mark_one(edit app, edit file)
  tried = Fs.changes_tried
  file.save_changes(app)
  expect tried > after_opening and Fs.changes_tried == tried
}

test "a save takes fewer than the ten steps at which other tests fail it or cut the power" {
  lock = SaveLock.acquire("saves", 1)
  var (app, file) = begin(Cemetery.new(1), lock)
  before = Fs.changes_tried
  mark_one(edit app, edit file)
  expect Fs.changes_tried - before < 10
}

test "whichever step of a save fails, nothing counts as saved unless the next start would have it" {
  cemetery = Cemetery.new(1)
  lock = SaveLock.acquire("saves", 1)
  var spared = 0, replaced = 0
  for step in 0..10 {
    var (app, file) = begin(cemetery, lock)
    Fs.failing_changes = [step]
    mark_one(edit app, edit file)
    Fs.failing_changes = []
    is_replaced = saved_game(cemetery).attempts == app.attempts
    if file.status is :saved {
      expect is_replaced and file.save_to_quit(app)
      continue
    }

    // Taking the mark back doesn't make up for a failed save that had replaced the old one.
    Fs.free_bytes = 0
    expect file.save_to_quit(app) == is_replaced
    app.take_back()
    file.save_changes(app)
    expect file.status is :failed and file.save_to_quit(app) == not is_replaced
    Fs.free_bytes = 1_000_000
    if is_replaced { replaced += 1 } else { spared += 1 }
  }

  expect spared > 0 and replaced > 0
}

test "a power cut at any step of a save leaves the old save or the new one, whole" {
  cemetery = Cemetery.new(1)
  var sizes = Set<Int>()
  for step in 0..10 {
    for way_to_lose in 0..10 {
      lock = SaveLock.acquire("saves", 1)
      var (app, file) = begin(cemetery, lock)
      before = app.to_save()
      Disk.power_loss_after = step
      mark_one(edit app, edit file)
      Disk.restart(way_to_lose)
      found = saved_game(cemetery).to_save()
      expect found == app.to_save() or (found == before and file.status is :failed)
      sizes.add(found.stories[0].chain.people.size)
    }
  }

  expect sizes == Set.of([1, 2])
}

test "whenever the disk stops answering during a save, the next change is saved" {
  cemetery = Cemetery.new(1)
  lock = SaveLock.acquire("saves", 1)
  var outcomes = Set<(Bool, Bool)>()
  for step in 0..40 {
    var (app, file) = begin(cemetery, lock)
    before = on_disk()
    Fs.failing_calls = [step] + List.filled(99, 0)
    mark_one(edit app, edit file)
    Fs.failing_calls = []
    outcomes.add((file.status is :saved, on_disk() != before))
    mark_one(edit app, edit file)
    expect file.status is :saved and saved_game(cemetery).attempts == app.attempts
  }

  // Some saves failed before they had replaced the old one, some failed after, and some worked.
  expect outcomes == Set.of([(false, false), (false, true), (true, true)])
}

// A game that's watched from outside. `own` is the save that it began with or last left on the
// disk, and `backups` has every save that it has left there.
type Watched {
  lock: SaveLock,
  file: SaveFile,
  app: App,
  own: List<u8>?,
  backups: List<List<u8>> = [],
  is_untouched: Bool,  // It began with no save, and nothing has changed.
}

// It begins with no save, or with one that isn't spelled as the game would write it.
fn Watched.start(cemetery: Cemetery, edit rng: Rng) -> Watched {
  io.make_folders("saves")
  io.remove(save_name)
  if rng.below(2) == 0 {
    io.save(save_name, " {json.encode(App.new(cemetery).to_save())}")
  }

  lock = SaveLock.acquire("saves", 1)
  (app, file) = load(lock, cemetery)
  Watched { lock, file, app, own: on_disk(), is_untouched: on_disk() is none }
}

fn Watched.may_write(self) -> Bool { on_disk() is none or on_disk() == @own }

// Something else deletes the save, restores an old one, respells it or damages it.
fn Watched.meddle(self, edit rng: Rng) {
  backup = rng.choice(@backups) else json.encode(@app.to_save()).into_bytes()
  match rng.below(7) {
    0 | 1 => io.remove(@file.path)
    2 => io.save(@file.path, @own else backup)
    3 | 4 => io.save(@file.path, backup)
    5 => io.save(@file.path, concat([backup, "\n"]))
    else => io.save(@file.path, backup[..rng.below(2) * rng.below(backup.size)])
  }
}

// Runs `act`, sometimes on a disk that fails once, and checks what that did to the save.
// Returns whether it had every chance to save.
fn Watched.watch(edit self, edit rng: Rng, act: fn(edit Watched)) -> Bool {
  (before, may_write, has_fault) = (on_disk(), @may_write(), rng.below(3) == 0)
  if has_fault { Fs.failing_changes = [rng.below(8)] }
  act(edit self)
  Fs.failing_changes = []
  if on_disk() != before {
    contents = json.encode(@app.to_save()).into_bytes()
    expect may_write and on_disk() == contents
    @own = contents
    @backups.push(contents)
  }

  may_write and not has_fault
}

// Marks someone or takes them back, in one of the first two stories.
fn Watched.change(edit self, edit rng: Rng) {
  @is_untouched = false
  @app.story = rng.below(2)
  if @app.attempt().is_solved() or (rng.below(2) == 0 and not @app.attempt().chain.is_empty()) {
    @app.take_back()
  } else {
    @app.ask_for_hint()
    @app.mark()
  }

  may_write = @may_write()
  could_save = @watch(edit rng, (edit game) => game.file.save_changes(game.app))
  if @file.status is :saved {
    expect may_write and on_disk() == json.encode(@app.to_save()).into_bytes()
  } else {
    expect not could_save
  }
}

test "whatever else changes the save, a game writes over its own and no other" {
  set_time_limit(120s)
  cemetery = Cemetery.new(1)
  var rng = random.new(1), outcomes = List<Bool>()
  for _ in 0..40 {
    var game = Watched.start(cemetery, edit rng)
    for _ in 0..20 {
      if rng.below(3) == 0 { game.meddle(edit rng) }
      outcomes.push(game.may_write())
      game.change(edit rng)
    }
  }

  expect outcomes.count(may_write => may_write) > 200
  expect outcomes.count(may_write => not may_write) > 200
}

fn Watched.is_kept(self) -> Bool {
  if on_disk() is none { return false }
  next = saved_game(@app.cemetery) catch _ { return false }
  next.attempts == @app.attempts and next.bests == @app.bests
}

fn Watched.press(edit self, key: Char) {
  var file: SaveFile? = @file
  _ = keys.intercept(edit @app, edit file, Event.key(:char(key), :plain), has_room: true)
  @file = file else panic("no key turns saving off")
  @file.save_changes(@app)
}

type Answer = quit | saved_and_quit | asked

// Presses q, and declines if it asks.
fn Watched.try_to_quit(edit self, edit rng: Rng) -> Answer {
  (before, was_safe) = (on_disk(), @is_kept() or @is_untouched)
  could_save = @watch(edit rng, (edit game) => game.press('q'))
  if not @app.is_asking_to_quit {
    expect if was_safe { on_disk() == before } else { @is_kept() }
    return if was_safe { :quit } else { :saved_and_quit }
  }

  expect not was_safe and not could_save and @file.status is :failed
  @press('n')
  expect not @app.is_asking_to_quit and @file.status is :failed
  :asked
}

test "q quits once the next start would have my progress, and only asks if it can't be saved" {
  set_time_limit(120s)
  cemetery = Cemetery.new(1)
  var rng = random.new(2), answers = List<Answer>()
  for _ in 0..200 {
    var game = Watched.start(cemetery, edit rng)
    loop {
      for _ in 0..rng.below(8) {
        if rng.below(3) == 0 { game.meddle(edit rng) } else { game.change(edit rng) }
      }

      answer = game.try_to_quit(edit rng)
      answers.push(answer)
      if answer is not :asked { break }
    }
  }

  for kind in Answer.all { expect answers.count(answer => answer == kind) >= 30 }
}

test "a save that becomes a link during play is left alone, and q doesn't trust it" {
  lock = SaveLock.acquire("saves", 1)
  var (app, file) = begin(Cemetery.new(1), lock)
  before = on_disk()
  io.rename(save_name, "saves/beside.json")
  targets: List<Path> = ["beside.json", "nothing.json"]
  file_details.make_symlink(each(targets), at: save_name)
  expect not file.save_to_quit(app)

  mark_one(edit app, edit file)
  expect file.status is :failed and io.stat_no_follow(save_name)?.kind == :link
  expect io.read("saves/beside.json") == before and not io.exists("saves/nothing.json")
}
