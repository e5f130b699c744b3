// A cemetery's save on disk. No other module uses files.
import file_changes { Snapshot }
import file_details
import io
import json
import ./app { App }
import ./cemetery { Cemetery }
import ./save { Save }

// No other game can open the same save until this is dropped, or its process ends.
pub type SaveFile { pub readonly path: Path, lock_path: Path, lock: io.File }

// Why the game can't start with this save.
pub data Refusal { reason: Text }

pub fn SaveFile.open(folder: Path, number: u32) -> SaveFile {
  make_folder(folder) catch e {
    fail Refusal { reason: "the folder {folder} can't be made: {e.reason}" }
  }

  path: Path = "{folder}/cemetery-{number}.json"
  if is_link(path) { fail Refusal { reason: "the save {path} is a link" } }

  // The lock has a file of its own, since each save puts a new file at `path`.
  lock_path: Path = "{folder}/.cemetery-{number}.lock"
  lock = take_lock(lock_path) catch e {
    problem = match e.reason {
      :busy => "is in use by another running game"
      :link => "can't be locked: {lock_path} is a link"
      else => "can't be locked: {e.reason}"
    }

    fail Refusal { reason: "the save {path} {problem}" }
  }

  SaveFile { path, lock_path, lock }
}

fn make_folder(folder: Path) {
  // make_folders would look at the folder above no/../f, and if `no` is missing, the runtime can't
  // tell that it's on the way to the saves, and prints a complaint. Only f could need making.
  if is_just_after_dots(folder) and not io.exists(folder) {
    file_details.make_folder(folder, 0o777)
  }

  // A disk that can't be written for now is no reason to refuse a save that's already on it.
  io.make_folders(folder) catch e {
    if io.stat(folder)?.kind != :folder { fail e }
  }
}

fn is_just_after_dots(folder: Path) -> Bool {
  text = folder.display()
  names = text.split('/').filter(name => name is not "" | ".")
  folder.name() is not none and names.get(names.size - 2) == ".."
}

// If the path can't be looked at, then opening it says why.
fn is_link(path: Path) -> Bool {
  (io.stat_no_follow(path)?.kind == :link) catch _ { false }
}

fn read_save(path: Path) -> Snapshot {
  if is_link(path) { fail io.error(path, :link) }
  file_changes.snapshot(path)
}

fn take_lock(path: Path) -> io.File {
  if is_link(path) { fail io.error(path, :link) }
  file = io.open_to_write(path, durable: false)
  file.lock(0s)
  file
}

// Returns the game as it was saved, or a fresh one if there's no save.
pub fn load(path: Path, cemetery: Cemetery) -> App {
  claim never uses files except [files.read]

  // The game's own save is the one that it read, if there was one.
  claim if succeeds {
    any file_changes.snapshot(from) returned read_now {
      from == path and result.own_saves.size <= 1 and result.own_saves.first() == read_now.bytes
    }
  }

  found = read_save(path) catch e {
    fail Refusal { reason: "the save {path} can't be read: {e.reason}" }
  }

  var app = App.new(cemetery)
  if found.bytes is some(contents) {
    app = App.restore(cemetery, Save.decode(contents)) catch flaw {
      fail Refusal { reason: "the save {path} {flaw.message}" }
    }

    app.own_saves = [contents]
  }

  app.saving = :saved(app.to_save())
  app
}

// This call has written the game as it stands to the save.
spec fn SaveFile.has_written(self, app: App) -> Bool {
  any Snapshot.replace_if_unchanged(_, to, contents) returned _ {
    to == @path and contents == json.encode(app.to_save()).bytes
  }
}

// This call has written the game, or read the save and found all of its chains, hints and bests.
pub spec fn SaveFile.has_kept(self, app: App) -> Bool {
  @has_written(app) or any load(path, _) returned next {
    path == @path and next.attempts == app.attempts and next.bests == app.bests
  }
}

// Whatever else the game has read since `before`, only what it has written has become its own.
spec fn adopts_nothing(app: App, before: App) -> Bool {
  every own in app.own_saves {
    before.own_saves.has(own) or own == json.encode(before.to_save()).bytes
  }
}

// Saves everything, if anything has changed since the last try.
pub fn SaveFile.save_changes(self, edit app: App) {
  claim app.has_same_game(old app) and adopts_nothing(app, old app)

  // Afterwards, the game has either been saved as it stands, or is known not to have been.
  claim app.saving is :failed(_) or app.saving == :saved((old app).to_save())

  // Nothing new counts as saved unless writing it has succeeded.
  claim if app.saving is :saved(_) and app.saving != (old app).saving { @has_written(old app) }

  if app.saving.last_tried() != app.to_save() { @save(edit app) }
}

// Saves the game, unless the save already holds its progress. Returns whether it's safe to quit.
pub fn SaveFile.save_to_quit(self, edit app: App) -> Bool {
  claim app.has_same_game(old app) and adopts_nothing(app, old app)
  claim if result { @has_kept(old app) or not (old app).has_progress() }
  claim result or app.saving is :failed(_)

  // A game that began with no save, and in which nothing has changed, writes none.
  if app.own_saves.is_empty() and app.saving is :saved(_) and not app.has_progress() { return true }
  if @holds_progress(app) { return true }
  @save(edit app)
  app.saving is :saved(_)
}

fn SaveFile.holds_progress(self, app: App) -> Bool {
  next = load(@path, app.cemetery) catch _ { return false }
  is_there = not next.own_saves.is_empty()
  is_there and next.attempts == app.attempts and next.bests == app.bests
}

fn SaveFile.save(self, edit app: App) {
  save = app.to_save()
  @write(json.encode(save), edit app.own_saves) catch _ {
    app.saving = :failed(save)
    return
  }

  app.saving = :saved(save)
}

fn SaveFile.write(self, contents: [u8], edit own_saves: List<List<u8>>) {
  // It only writes where there's no save, or over the game's own.
  claim before Snapshot.replace_if_unchanged(replaced, _, _) {
    if replaced.bytes is some(lost) { (old own_saves).has(lost) }
  }

  // What something else wrote never becomes the game's own, and a write disowns all older saves.
  claim every own in own_saves { own == contents or (old own_saves).has(own) }
  claim if succeeds { own_saves.size == 1 and own_saves[0] == contents }

  // If someone has removed the lock's file, another game may have started on this save.
  has_lock = io.stat_no_follow(@lock_path) is some(lock) and lock.is_same_file(@lock.stat())
  _new_lock: io.File? = if has_lock { none } else { take_lock(@lock_path) }

  found = read_save(@path)
  if found.bytes is some(before) {
    if not own_saves.has(before) { fail io.error(@path, :changed) }
    own_saves = [before]
  }

  found.replace_if_unchanged(@path, contents) catch e {
    // A write can fail after it has replaced the old save.
    left = read_save(@path) catch _ {
      own_saves.push(contents)
      fail e
    }

    if left.bytes == contents { own_saves = [contents] }
    fail e
  }

  own_saves = [contents]
}
