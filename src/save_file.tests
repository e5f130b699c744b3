import system { FakeDisk }

with Fs, Disk, FileInfo, FileControl = FakeDisk.new()

fn mark_one(edit app: App, file: SaveFile) {
  app.ask_for_hint()
  app.mark()
  file.save_changes(edit app)
}

// Starts again with no save, and marks one person.
fn begin(cemetery: Cemetery, file: SaveFile) -> App {
  io.remove(file.path)
  var app = load(file.path, cemetery)
  mark_one(edit app, file)
  expect not app.has_unsaved()
  app
}

test "nothing is written until something changes, even after a failure" {
  file = SaveFile.open("saves", 1)
  after_opening = Fs.changes_tried
  var app = load(file.path, Cemetery.new(1))
  app.open_story()
  file.save_changes(edit app)
  expect Fs.changes_tried == after_opening

  Fs.free_bytes = 0
  mark_one(edit app, file)
  tried = Fs.changes_tried
  file.save_changes(edit app)
  expect tried > after_opening and Fs.changes_tried == tried
}

test "whichever step of a save fails, nothing counts as saved unless the next start would have it" {
  cemetery = Cemetery.new(1)
  file = SaveFile.open("saves", 1)
  var spared = 0, replaced = 0
  for step in 0..10 {
    var app = begin(cemetery, file)
    Fs.failing_changes = [step]
    mark_one(edit app, file)
    Fs.failing_changes = []
    is_replaced = load(file.path, cemetery).attempts == app.attempts
    if app.saving is :saved(_) {
      expect is_replaced and not app.has_unsaved()
      continue
    }

    // Taking the mark back doesn't make up for a failed save that had replaced the old one.
    expect app.has_unsaved()
    Fs.free_bytes = 0
    app.take_back()
    file.save_changes(edit app)
    Fs.free_bytes = 1_000_000
    expect app.saving is :failed(_, _) and app.has_unsaved() == is_replaced
    if is_replaced { replaced += 1 } else { spared += 1 }
  }

  expect spared > 0 and replaced > 0
}

test "a power cut at any step of a save leaves the old save or the new one, whole" {
  cemetery = Cemetery.new(1)
  var sizes = Set<Int>()
  for step in 0..10 {
    for way_to_lose in 0..10 {
      file = SaveFile.open("saves", 1)
      var app = begin(cemetery, file)
      before = app.to_save()
      Disk.power_loss_after = step
      mark_one(edit app, file)
      Disk.restart(way_to_lose)
      found = load(file.path, cemetery).to_save()
      expect found == app.to_save() or (found == before and app.saving is :failed(_, _))
      sizes.add(found.stories[0].chain.people.size)
    }
  }

  expect sizes == Set.of([1, 2])
}
