// These tests run several games as processes of their own, on one simulated machine.
import file_details
import io
import extra/tui
import server/scenarios {
  HostProcess, becomes_true, main_host, read_file, run_command, start_command, write_file,
}
import ./key_codes { down, end, home, up }
import ./main as program
import ./screen_text { elephant, flood, menu_result, question }

fn on_machine(scene: fn()) {
  scenarios.run(program.main, autostart: false, settings: ["HOME=/home/ann"], scene)
}

const folder: Path = "/home/ann/.within-living-memory"
const save_path: Path = "{folder}/cemetery-1.json"
const save = save_path.display()
const lock = "{folder.display()}/.cemetery-1.lock"

// `pane` has been given the first `seen` bytes of the game's output.
type Sitting { game: HostProcess, pane: tui.Pane, seen: Size = 0 }

fn Sitting.new(arguments: Str = "") -> Sitting {
  var sitting = Sitting {
    game: start_command(arguments, has_terminal: true),
    pane: tui.Pane.new(80, 24, 0),
  }

  expect sitting.press("").contains("Enter play")
  sitting
}

// Returns the text on the screen after the keys.
fn Sitting.press(edit self, keys: Str) -> Text {
  @game.type_text(keys)
  scenarios.wait(1s)
  output = @game.terminal_output()
  _ = @pane.push(output.bytes[@seen..])
  @seen = output.size
  @pane.frame(0).text()
}

// Goes down the possible listeners until it comes to this one, and marks them.
fn Sitting.tell(edit self, name: Str) -> Text {
  var screen = @press(home)
  while not screen.contains("── {name} of") { screen = @press(down) }
  @press("\r")
}

fn Sitting.quit(self, keys: Str = "q") {
  @game.type_text(keys)
  expect @game.wait_for_exit(1s) == 0
}

// Returns what follows "Not saved." in the last row, or none if the screen doesn't say that at all.
fn after_warning(screen: Str) -> Text? {
  if not screen.contains("Not saved.") { return none }
  screen.lines()[23].trim().strip_prefix("Not saved.  ") else panic("it begins the last row")
}

// The keys that each screen still has room to list after "Not saved."
const scroll_keys = "Tab narrow  Enter mark  u undo  x drop  h hint  m menu  ? help"
const ending_keys = "↑↓ read  s the shortest journey  u undo  Enter next story  q quit"

// A hint finds Matthew, and taking him back forgets it.
const mark_matthew = "\rh\ru\r"

test "chains are there at the next start, however the game ended" with scenarios {
  set_time_limit(120s)
  ending = each("q", "Ctrl-C", "SIGKILL", "power cut")
  on_machine(() => {
    var first = Sitting.new()
    _ = first.press(mark_matthew)
    _ = first.tell("Ernest Oakhurst")
    expect first.press("m{down}\rh\r").contains("1 marked")
    match ending {
      "q" => first.quit()
      "Ctrl-C" => first.game.type_text("\x03")
      "SIGKILL" => first.game.signal(:kill)
      else => scenarios.power_loss()
    }

    scenarios.wait(1s)
    var next = Sitting.new()
    menu = next.press("")
    expect menu_result(menu, flood) == "2 marked" and menu_result(menu, elephant) == "1 marked"
    expect next.press("\r").contains("The Elephant at the Inn must reach")
    expect next.press("m{up}\r").contains("Matthew 1852 → Ernest 1903 → ?")

    var other = Sitting.new("42")
    expect not other.press("").contains("marked")
  })
}

test "a best outlasts its chain, in the folder that --saves names" with scenarios {
  set_time_limit(120s)
  on_machine(() => {
    var first = Sitting.new("--saves my/saves")
    _ = first.press(mark_matthew)
    for name in ["Ernest Oakhurst", "Nora Kestwell"] { _ = first.tell(name) }
    first.quit("t\ruuuuq")
    expect read_file("my/saves/cemetery-1.json") is not none and read_file(save) is none

    var next = Sitting.new("--saves my/saves")
    expect menu_result(next.press(""), flood) == "done in 4, not 3"
    expect next.press("b{end}").contains("1942, ")
    expect next.press("u\x1b\r").contains("0 marked, shortest 3")
  })
}

test "a chain is still hinted after a restart, even an empty one" with scenarios {
  set_time_limit(480s)
  (before, after) = each(("\rh\rq", "\r"), ("\rhq", "\r\t"))
  on_machine(() => {
    Sitting.new().quit(before)
    var next = Sitting.new()
    if next.press(after).contains("0 marked") { _ = next.tell("Matthew Dunwood") }
    _ = next.tell("Nora Kestwell")
    ending = next.press("t\r")
    expect ending.contains("Your chain, with hints") and not ending.contains("The shortest")
    expect menu_result(next.press("m"), flood) == "3 with hints"
  })
}

test "a drop is saved, and leaves the best as it was" with scenarios {
  set_time_limit(120s)
  on_machine(() => {
    var first = Sitting.new()
    _ = first.press(mark_matthew)
    for name in ["Ernest Oakhurst", "Nora Kestwell"] { _ = first.tell(name) }
    ending = first.press("t\r")
    expect first.press("x") == ending and first.press("uccx").contains("2 marked")
    first.game.signal(:kill)
    scenarios.wait(1s)

    var next = Sitting.new()
    expect menu_result(next.press(""), flood) == "done in 4, not 3"
    best = next.press("b")
    expect ["Matthew", "Ernest", "Nora", "Elsie"].all(name => best.contains(name))
    expect best.lines()[..23] == ending.lines()[..23]
    expect next.press("m\r").contains("Matthew 1852 → Nora 1904 → ?")
  })
}

fn check_refusal(arguments: Str, reason: Str) {
  before = read_file(save)
  refused = run_command(arguments)
  expect refused.exit_code == 1 and refused.stdout == "" and read_file(save) == before
  expect refused.stderr == "within-living-memory: {reason}. Use --no-save to play without saving.\n"
}

// The Flood has Matthew and Nora marked, and its best goes on to Elsie.
const sound_save = `{"cemetery":1,"last_changed":0,"stories":[`
  + `{"chain":{"people":[2819,3304],"is_hinted":false},`
  + `"best":{"people":[2819,3304,3650],"is_hinted":true}}`
  + `,{"chain":{"people":[],"is_hinted":false}}`.repeat(7)
  + `]}`

test "a save in the first format can be read" with scenarios {
  set_time_limit(120s)
  on_machine(() => {
    write_file(save, sound_save)
    var sitting = Sitting.new()
    expect menu_result(sitting.press(""), flood) == "3 with hints"
    expect sitting.press("\r").contains("Matthew 1852 → Nora 1904 → ?")
  })
}

test "a save that can't be used is refused, and left as it was" with scenarios {
  set_time_limit(120s)
  damaged: List<(Text, Text)> = [
    (sound_save[..sound_save.size / 2], "is cut short"),
    ("", "is cut short"),
    ("[]", "is malformed"),
    (sound_save.replace("3304]", "3650]"), "has a chain that couldn't have been marked"),
    (sound_save.replace(",3650]", "]"), "has an unfinished best"),
  ]
  (contents, flaw) = each(damaged)
  on_machine(() => {
    write_file(save, contents)
    check_refusal("", "the save {save} {flaw}")
  })
}

test "another cemetery's save is refused, and left as it was" with scenarios {
  set_time_limit(120s)
  on_machine(() => {
    Sitting.new("42").quit("\r\rq")
    write_file(save, read_file("{folder}/cemetery-42.json") else panic("it was saved"))
    check_refusal("", "the save {save} is another cemetery's")
  })
}

test "a folder that can't be made, or a save that can't be read, is refused" with scenarios {
  set_time_limit(120s)
  on_machine(() => {
    write_file(save, "mine")
    check_refusal("--saves {save}", "the folder {save} can't be made: it isn't a folder")
    check_refusal("HOME=", "the folder ~/.within-living-memory can't be made: HOME names no folder")
    main_host().edit_disk(disk => { disk.denied = [save] })
    check_refusal("", "the save {save} can't be read: access is denied")
  })
}

test "a save is used by one game at a time" with scenarios {
  set_time_limit(120s)
  on_machine(() => {
    var first = Sitting.new()
    for keys in ["", "\r\r"] {
      _ = first.press(keys)
      check_refusal("", "the save {save} is in use by another running game")
    }

    before = read_file(save)
    Sitting.new("42").quit()
    var unsaved = Sitting.new("--no-save")
    expect not unsaved.press("").contains("marked")
    expect unsaved.press("\rh\rh\rh\ruuuq").contains(question)
    unsaved.quit("y")
    expect before is not none and read_file(save) == before
  })
}

// Marks Matthew, and then Ernest when the disk has begun to fail.
fn sitting_that_failed(fault: scenarios.DiskFault) -> Sitting {
  var sitting = Sitting.new()
  expect after_warning(sitting.press(mark_matthew)) is none
  scenarios.set_disk_fault(fault)
  screen = sitting.tell("Ernest Oakhurst")
  expect screen.contains("Matthew 1852 → Ernest 1903 → ?")
  expect after_warning(screen) == scroll_keys
  expect sitting.press("q").contains(question)
  sitting
}

test "if saving fails, q asks, and the last save is there at the next start" with scenarios {
  set_time_limit(120s)
  fault = each(scenarios.DiskFault.full, :error)
  on_machine(() => {
    sitting_that_failed(fault).quit("y")
    var next = Sitting.new()
    expect next.press("\r").contains("Matthew 1852 → ?")
  })
}

test "after a failed save, the next change tries again, and saves everything" with scenarios {
  set_time_limit(120s)
  on_machine(() => {
    var first = sitting_that_failed(:full)
    scenarios.set_disk_fault(:ok)
    expect after_warning(first.press("n{down}")) == scroll_keys
    expect after_warning(first.tell("Nora Kestwell")) is none
    first.quit()
    var next = Sitting.new()
    expect next.press("\r").contains("Matthew 1852 → Ernest 1903 → Nora 1904 → ?")
  })
}

test "a drop that can't be saved says so, and q asks" with scenarios {
  set_time_limit(120s)
  on_machine(() => {
    var sitting = Sitting.new()
    _ = sitting.press(mark_matthew)
    for name in ["Ernest Oakhurst", "Nora Kestwell"] { _ = sitting.tell(name) }
    expect sitting.press("c?x\x1b").contains("3 marked")
    scenarios.set_disk_fault(:full)
    screen = sitting.press("x")
    expect screen.contains("Matthew 1852 → Nora 1904 → ?")
    expect after_warning(screen) == scroll_keys
    expect sitting.press("q").contains(question)
  })
}

test "a change isn't shown until it has been saved" with scenarios {
  set_time_limit(120s)
  on_machine(() => {
    var sitting = Sitting.new()
    _ = sitting.press("\r")
    scenarios.set_disk_fault(:slow(2s))
    expect sitting.press("\r").contains("0 marked")
    scenarios.wait(10s)
    screen = sitting.press("")
    expect screen.contains("1 marked") and after_warning(screen) is none
  })
}

fn make_read_only(path: Path) {
  main_host().run_function(() => file_details.chmod(path, 0o555) catch _ { panic("it's there") })
}

test "a folder that has become read-only can still be played, by one game" with scenarios {
  set_time_limit(120s)
  on_machine(() => {
    Sitting.new().quit("\r\rq")
    make_read_only(folder)
    var sitting = Sitting.new()
    expect menu_result(sitting.press(""), flood) == "1 marked"
    expect after_warning(sitting.press("\ru")) == scroll_keys
    check_refusal("", "the save {save} is in use by another running game")
    check_refusal("42", "the save {folder}/cemetery-42.json can't be locked: access is denied")
    Sitting.new("42 --no-save").quit()
  })
}

test "a game whose lock was removed goes on saving, but not over another running game"
    with scenarios {
  set_time_limit(120s)
  on_machine(() => {
    var first = Sitting.new()
    scenarios.remove_file(lock)
    expect after_warning(first.press("\rh\r")) is none

    var second = Sitting.new()
    expect second.press("\rh\r").contains("2 marked")
    before = read_file(save)
    expect after_warning(first.press("u")) == scroll_keys and read_file(save) == before
  })
}

fn move_folder(from: Path, to: Path) {
  main_host().run_function(() => io.rename(from, to) catch _ { panic("it's there") })
}

fn saved_text() -> Text { read_file(save) else panic("there's a save") }

test "a game leaves another game's best alone, even once its lock is gone" with scenarios {
  set_time_limit(240s)
  is_folder_replaced = each(true, false)
  on_machine(() => {
    var first = Sitting.new()
    _ = first.press(mark_matthew)
    if is_folder_replaced {
      contents = saved_text()
      move_folder(folder, "/home/ann/old")
      write_file(save, contents)
      write_file(lock, "")
    } else {
      scenarios.remove_file(lock)
    }

    expect after_warning(first.tell("Ernest Oakhurst")) is none
    Sitting.new().quit("{down}\r{"h\r".repeat(5)}q")
    theirs = saved_text()
    screen = first.press("u")
    expect screen.contains("Matthew 1852 → ?")
      and after_warning(screen) == scroll_keys
      and saved_text() == theirs
    expect first.press("q").contains(question)
    first.quit("y")

    var next = Sitting.new()
    menu = next.press("")
    expect menu_result(menu, flood) == "2 marked" and menu_result(menu, elephant) == "5 with hints"
  })
}

test "a backup that's restored during play is left alone, until it's deleted" with scenarios {
  set_time_limit(120s)
  backup = sound_save.replace("true", "false")
  on_machine(() => {
    var first = Sitting.new()
    _ = first.press(mark_matthew)
    write_file(save, backup)
    expect after_warning(first.tell("Ernest Oakhurst")) == scroll_keys and saved_text() == backup

    scenarios.remove_file(save)
    expect after_warning(first.tell("Nora Kestwell")) is none
    first.quit()
    var next = Sitting.new()
    expect next.press("\r").contains("Matthew 1852 → Ernest 1903 → Nora 1904 → ?")
  })
}

test "q asks about a save that was replaced, and \"Not saved.\" stays if I decline" with scenarios {
  set_time_limit(120s)
  backup = sound_save.replace("true", "false")
  on_machine(() => {
    var sitting = Sitting.new()
    _ = sitting.press(mark_matthew)
    write_file(save, backup)
    expect after_warning(sitting.press("q")) == question
    expect after_warning(sitting.press("n")) == scroll_keys
    expect after_warning(sitting.tell("Ernest Oakhurst")) == scroll_keys and saved_text() == backup
  })
}

test "q keeps a best whose save was deleted, or whose folder has come back" with scenarios {
  set_time_limit(240s)
  is_deleted = each(true, false)
  on_machine(() => {
    var first = Sitting.new()
    _ = first.press(mark_matthew)
    _ = first.tell("Nora Kestwell")
    if is_deleted {
      _ = first.press("t\r")
      scenarios.remove_file(save)
    } else {
      move_folder(folder, "/home/ann/away")
      expect after_warning(first.press("t\rq")) == question
      expect after_warning(first.press("n")) == ending_keys
      move_folder("/home/ann/away", folder)
    }

    first.quit()
    var next = Sitting.new()
    expect menu_result(next.press(""), flood) == "★ done in 3"
  })
}

test "q asks about a hint on an empty chain that can't be saved, and saves it once it can"
    with scenarios {
  set_time_limit(240s)
  on_machine(() => {
    var first = Sitting.new()
    move_folder(folder, "/home/ann/away")
    expect after_warning(first.press("\rhq")) == question
    expect after_warning(first.press("n")) == scroll_keys
    move_folder("/home/ann/away", folder)
    first.quit()

    var next = Sitting.new()
    _ = next.press("\r\t")
    for name in ["Matthew Dunwood", "Nora Kestwell"] { _ = next.tell(name) }
    expect menu_result(next.press("t\rm"), flood) == "3 with hints"
  })
}

test "q writes no save if the game began with none, and nothing has changed" with scenarios {
  set_time_limit(120s)
  on_machine(() => {
    Sitting.new().quit()
    expect read_file(save) is none
  })
}

fn make_link(target: Path, at: Path) {
  main_host()
    .run_function(() => file_details.make_symlink(target, at) catch _ { panic("the name is free") })
}

test "a save that's a link is refused, wherever it leads" with scenarios {
  set_time_limit(120s)
  targets: List<Path> = ["beside.json", "../outside.json", "nothing.json"]
  target = each(targets)
  on_machine(() => {
    good_saves = ["{folder}/beside.json", "/home/ann/outside.json"]
    for path in good_saves { write_file(path, sound_save) }
    make_link(target, at: save_path)
    check_refusal("", "the save {save} is a link")
    expect good_saves.all(path => read_file(path) == sound_save)
  })
}

test "the folder of saves may be a link, or be reached through another" with scenarios {
  set_time_limit(120s)
  (given, real) = each(("linked", "a"), ("a/../f", "f"))
  on_machine(() => {
    write_file("a/cemetery-1.json", sound_save)
    make_link("a", at: "linked")
    var sitting = Sitting.new("--saves {given}")
    expect after_warning(sitting.press("{down}\r\r")) is none
    sitting.quit()
    var next = Sitting.new("--saves {real}")
    expect menu_result(next.press(""), elephant) == "1 marked"
  })
}
