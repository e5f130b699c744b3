// A cemetery's save on disk, and all that a running game knows of it. No other module uses files.
import file_changes { Snapshot }
import file_details
import io
import json
import ./app { App }
import ./cemetery { Cemetery }
import ./save { Save }

// No other game can open the same save until this is dropped, or its process ends. It isn't part of
// a SaveFile, since the terminal library copies all that the view may change.
pub type SaveLock { save_path: Path, path: Path, file: io.File }

pub type Status =
  | untouched  // There was no save at the start, and the game hasn't tried to write one.
  | saved      // The last try at saving worked, or there has been none since the save was read.
  | failed

// A game that's played with --no-save has none of these.
pub type SaveFile {
  path: Path,
  // The name of the lock's file, and which file had that name at the start.
  lock_path: Path,
  lock_stat: io.Stat,
  pub readonly status: Status,
  // The game as it was at the last try at saving, or else at the start.
  last_tried: Save,
  // The contents that the game may write over, which are those that it last read or wrote. There's
  // more than one only after a failed write, if the disk couldn't say which it was left with.
  own_saves: List<List<u8>>,
}
  // A game keeps to the save that it began with.
  claim every method { @path == old @path }

// A save as it was read, and the game that it holds.
data Found { contents: List<u8>, game: App }

// Why the game can't start with this save.
pub data Refusal { reason: Text }

// Makes the folder if it's missing, and locks that cemetery's save in it.
pub fn SaveLock.acquire(folder: Path, number: u32) -> SaveLock {
  make_folder(folder) catch e {
    fail Refusal { reason: "the folder {folder} can't be made: {e.reason}" }
  }

  path: Path = "{folder}/cemetery-{number}.json"
  if is_link(path) { fail Refusal { reason: "the save {path} is a link" } }

  // The lock has a file of its own, since each save puts a new file at `path`.
  lock_path: Path = "{folder}/.cemetery-{number}.lock"
  lock = take_lock(lock_path) catch e {
    problem = match e.reason {
      :busy => "is in use by another running game"
      :link => "can't be locked: {lock_path} is a link"
      else => "can't be locked: {e.reason}"
    }

    fail Refusal { reason: "the save {path} {problem}" }
  }

  SaveLock { save_path: path, path: lock_path, file: lock }
}

fn make_folder(folder: Path) {
  // make_folders would look at the folder above no/../f, and if `no` is missing, the runtime can't
  // tell that it's on the way to the saves, and prints a complaint. Only f could need making.
  if is_just_after_dots(folder) and not io.exists(folder) {
    file_details.make_folder(folder, 0o777)
  }

  // A disk that can't be written for now is no reason to refuse a save that's already on it.
  io.make_folders(folder) catch e {
    if io.stat(folder)?.kind != :folder { fail e }
  }
}

fn is_just_after_dots(folder: Path) -> Bool {
  text = folder.display()
  names = text.split('/').filter(name => name is not "" | ".")
  folder.name() is not none and names.get(names.size - 2) == ".."
}

// If the path can't be looked at, then opening it says why.
fn is_link(path: Path) -> Bool {
  (io.stat_no_follow(path)?.kind == :link) catch _ { false }
}

fn read_save(path: Path) -> Snapshot {
  if is_link(path) { fail io.error(path, :link) }
  file_changes.snapshot(path)
}

fn take_lock(path: Path) -> io.File {
  if is_link(path) { fail io.error(path, :link) }
  file = io.open_to_write(path, durable: false)
  file.lock(0s)
  file
}

// Returns none if there's no save, and fails with a Refusal if there's one that can't be used.
fn find_game(path: Path, cemetery: Cemetery) -> Found? {
  snapshot = read_save(path) catch e {
    fail Refusal { reason: "the save {path} can't be read: {e.reason}" }
  }

  contents = try snapshot.bytes
  game = App.restore(cemetery, Save.decode(contents)) catch flaw {
    fail Refusal { reason: "the save {path} {flaw.message}" }
  }

  Found { contents, game }
}

// Returns the game as it was saved, or a fresh one if there's no save. Keep the lock while it's
// played.
pub fn load(lock: SaveLock, cemetery: Cemetery) -> (App, SaveFile) {
  claim never uses files except [files.read]

  // The game's own save is the one that it read, if there was one.
  claim if succeeds {
    result.1.path == lock.save_path and any file_changes.snapshot(from) returned read_now {
      from == lock.save_path
        and result.1.own_saves.size <= 1
        and result.1.own_saves.first() == read_now.bytes
    }
  }

  path = lock.save_path
  lock_stat = lock.file.stat() catch e {
    fail Refusal { reason: "the save {path} can't be locked: {e.reason}" }
  }

  var app = App.new(cemetery), status = Status.untouched, own_saves = List<List<u8>>()
  if find_game(path, cemetery) is some(found) {
    (app, status, own_saves) = (found.game, :saved, [found.contents])
  }

  last_tried = app.to_save()
  (app, SaveFile { path, lock_path: lock.path, lock_stat, status, last_tried, own_saves })
}

// This call has written the game as it stands to the save.
spec fn SaveFile.has_written(self, app: App) -> Bool {
  any Snapshot.replace_if_unchanged(_, to, contents) returned _ {
    to == @path and contents == json.encode(app.to_save()).bytes
  }
}

// This call has written the game, or read the save and found all of its chains, hints and bests.
pub spec fn SaveFile.has_kept(self, app: App) -> Bool {
  @has_written(app) or any find_game(path, _) returned next {
    path == @path
      and next is some(found)
      and found.game.attempts == app.attempts
      and found.game.bests == app.bests
  }
}

// Whatever else the game has read since `before`, only what it has written has become its own.
spec fn SaveFile.adopts_nothing(self, before: SaveFile, app: App) -> Bool {
  every own in @own_saves {
    before.own_saves.has(own) or own == json.encode(app.to_save()).bytes
  }
}

// Saves everything, if anything has changed since the last try.
pub fn SaveFile.save_changes(edit self, app: App) {
  claim @adopts_nothing(old self, app)

  // Afterwards, the game is as it began or was last saved, or it's known not to have been saved.
  claim @status is :failed or @last_tried == app.to_save()

  // Nothing new counts as saved unless writing it has succeeded.
  claim if @status is not :failed and (@status != old @status or @last_tried != old @last_tried) {
    @has_written(app)
  }

  if @last_tried != app.to_save() { @save(app) }
}

// Saves the game, unless the save already holds its progress. Returns whether it's safe to quit.
pub fn SaveFile.save_to_quit(edit self, app: App) -> Bool {
  claim @adopts_nothing(old self, app)
  claim if result { @has_kept(app) or not app.has_progress() }
  claim result or @status is :failed

  // A game that began with no save, and in which nothing has changed, writes none.
  if @status is :untouched and not app.has_progress() { return true }
  if @holds_progress(app) { return true }
  @save(app)
  @status is :saved
}

fn SaveFile.holds_progress(self, app: App) -> Bool {
  next = find_game(@path, app.cemetery) catch _ { return false }
  next is some(found) and found.game.attempts == app.attempts and found.game.bests == app.bests
}

fn SaveFile.save(edit self, app: App) {
  @last_tried = app.to_save()
  @write(json.encode(@last_tried)) catch _ {
    @status = :failed
    return
  }

  @status = :saved
}

fn SaveFile.write(edit self, contents: [u8]) {
  // It only writes where there's no save, or over the game's own.
  claim before Snapshot.replace_if_unchanged(replaced, _, _) {
    if replaced.bytes is some(lost) { (old @own_saves).has(lost) }
  }

  // What something else wrote never becomes the game's own, and a write disowns all older saves.
  claim every own in @own_saves { own == contents or (old @own_saves).has(own) }
  claim if succeeds { @own_saves.size == 1 and @own_saves[0] == contents }

  // A lock ends when it's dropped. This one has a name so that it lasts until the function returns,
  // and no other game can start in the middle of the write.
  _new_lock = @retake_lost_lock()

  replaced = @read_own_save()
  replaced.replace_if_unchanged(@path, contents) catch e {
    @note_failed_write(contents)
    fail e
  }

  @own_saves = [contents]
}

// If someone has removed the lock's file, another game may have started on this save. This then
// locks the file that's there now, and fails if that game is still running.
fn SaveFile.retake_lost_lock(self) -> io.File? {
  has_lock = io.stat_no_follow(@lock_path) is some(now) and now.is_same_file(@lock_stat)
  if has_lock { none } else { take_lock(@lock_path) }
}

// Fails if there's a save that isn't the game's own. One that is settles any doubt about which.
fn SaveFile.read_own_save(edit self) -> Snapshot {
  snapshot = read_save(@path)
  if snapshot.bytes is some(contents) {
    if not @own_saves.has(contents) { fail io.error(@path, :changed) }
    @own_saves = [contents]
  }

  snapshot
}

// A write can fail after it has replaced the old save, and what it left mustn't block the next one.
fn SaveFile.note_failed_write(edit self, contents: [u8]) {
  left = read_save(@path) catch _ {
    @own_saves.push(contents)
    return
  }

  if left.bytes == contents { @own_saves = [contents] }
}
