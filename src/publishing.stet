// Publishing writes the next generation beside the last and renames it into its place, so the
// rename is the only moment when anything changes.
//
// A path may lead somewhere else each time that it's used. So a publish opens its folder once, and
// locks, reads and saves through that, wherever the folder is moved to.
part of store

pub data FileChanged {}

// The disk may have failed after the rename, so either generation may be the published one.
pub data NotConfirmed { number: generation.Number, cause: io.Error }

pub data Published { number: generation.Number, card_count: Size }

// Makes all of the changes to the latest generation, or none of them.
pub fn publish(path: Path, take steps: List<Step>) -> Published {
  // Only one folder is opened, and it's the one that was named. That same folder is locked, and
  // then published in.
  claim never uses files except [
    io.stat_no_follow,
    io.make_folders,
    io.Folder.open_to_edit,
    io.Folder.lock,
    remove_leftovers,
    publish_in,
  ]
  claim io.Folder.open_to_edit.calls.size <= 1 and publish_in.calls.size <= 1
  claim before io.Folder.open_to_edit(opened) { opened == path }
  claim before publish_in(given_folder, given_steps) {
    io.Folder.open_to_edit returned given_folder
      and io.Folder.lock(given_folder) returned _
      and given_steps == old steps
  }

  claim if succeeds { publish_in returned result }

  // A new store's changes are tried first, so that a refusal leaves no folder. Removing the folder
  // afterward could take it from under another coach.
  if io.stat_no_follow(path) is none {
    var trial = Collection.new()
    changes.make(edit trial, steps)
  }

  io.make_folders(path)
  folder = io.Folder.open_to_edit(path)
  _lock = folder.lock()  // Without it, two coaches could each build on the same generation.

  // `path` may lead to another store by now, and that's harmless. This only removes temporary files
  // that no save is using, as any reader of that store would, with no lock. Any that it misses in
  // `folder` are left for the next command.
  remove_leftovers(path)
  publish_in(folder, steps)
}

fn publish_in(folder: io.Folder, take steps: List<Step>) -> Published {
  // The store changes in one step, and only if every change was accepted. No path is used.
  claim never uses files except [io.Folder.open, io.File.stat, next_generation, save]
  claim save.calls.size <= 1
  claim before save(_, _, _) { Collection.apply never failed }

  // It reads and saves in the folder that it was given.
  claim before io.Folder.open(read_in, name) { read_in == folder and name == file_name }
  claim before save(saved_in, _, _) { saved_in == folder }

  // What's saved is the next generation, with every change made and no other card touched.
  claim before save(_, contents, _) {
    any number: Int, cards: List<Card> {
      generation.is_file_of(contents, number, cards)
        and follows_latest(number, cards, folder, old steps)
    }
  }

  // It may only take the place of the file that was read.
  claim before save(_, _, replaced) {
    if was_missing() {
      replaced is none
    } else {
      any io.File.stat(_) returned stat { replaced == stat }
    }
  }

  // It's only called published once a whole generation is safely on the disk.
  claim if succeeds {
    any save(_, contents, _) returned _ { generation.encode returned contents }
  }

  // This refuses a link, since the lock wouldn't cover the file that it leads to.
  file = some(folder.open(file_name)) catch io.Error { reason: :missing, .. } { none }
  seen = file?.stat()
  (number, sorted_cards) = next_generation(file, steps)
  save(folder, generation.encode(number, sorted_cards), seen) catch io.Error(cause) {
    fail NotConfirmed { number, cause }
  }

  Published { number, card_count: sorted_cards.size }
}

// Saves the store's file, unless it's no longer the one that was `seen`. The lock doesn't stop a
// coach from moving another store's file into its place.
fn save(folder: io.Folder, contents: [u8], seen: io.Stat?) {
  claim never uses files except [
    file_changes.with_uncommitted_file_in,
    Disk.write_at,
    Disk.sync,
    io.Folder.stat,
    file_changes.PendingFile.commit_unsynced,
    io.Folder.sync,
  ]
  claim before file_changes.with_uncommitted_file_in(saved_in, name, _, _) {
    saved_in == folder and name == file_name
  }

  claim before Disk.write_at(_, at, data) { data.is_empty() or (at == 0 and data == contents) }

  // Each step waits for the one before it, so a power cut leaves the old file or the new.
  claim before Disk.sync(_, _) { Disk.write_at(_, 0, contents) returned :done }
  claim before io.Folder.stat(_, name) { name == file_name and Disk.sync returned :done }
  claim before file_changes.PendingFile.commit_unsynced(_) { io.Folder.stat returned seen }
  claim before io.Folder.sync(_, path) {
    path.is_empty() and file_changes.PendingFile.commit_unsynced returned _
  }

  claim if succeeds { io.Folder.sync returned _ }

  options = file_changes.SaveOptions { mode: 0o666 }
  file_changes.with_uncommitted_file_in(folder, file_name, options, pending => {
    if Disk.write_at(pending.file, 0, contents) is :failed(reason) {
      fail folder.error(file_name, reason)
    }

    if Disk.sync(pending.file, true) is :failed(reason) { fail folder.error(file_name, reason) }

    // No rename checks what it replaces, so nothing slow may come between these two.
    if folder.stat(file_name) != seen { fail FileChanged {} }
    pending.commit_unsynced()
  })

  folder.sync()
}

fn next_generation(take file: io.File?, take steps: List<Step>) -> (generation.Number, List<Card>) {
  claim never uses files except [files.read]
  claim if succeeds {
    match old file {
      none => result.0 == 1 and is_changed(result.1, [], old steps)
      some(opened) => every latest: Encoding {
        if has_held(opened.name, latest) {
          result.0 == latest.number() + 1 and is_changed(result.1, latest.corpus.cards, old steps)
        }
      }
    }
  }

  var number: generation.Number = 1, collection = Collection.new()
  if take file is some(opened) {
    latest = Generation.open(opened)
    number = latest.number().checked_add(1) else fail Damaged {}
    collection = latest.collection()
  }

  changes.make(edit collection, steps)
  (number, collection.sorted_cards())
}

// The system has said that there's no such file. No other failure means that a store is empty.
spec fn was_missing() -> Bool {
  any io.Folder.open(_, name) failed error { name == file_name and error.reason is :missing }
}

// Generation `number`, with `cards`, is the one that was read with all of `steps` made to it.
spec fn follows_latest(number: Int, cards: [Card], folder: io.Folder, steps: [Step]) -> Bool {
  if was_missing() {
    number == 1 and is_changed(cards, [], steps)
  } else {
    every latest: Encoding {
      if has_held(folder.name_of(file_name), latest) {
        number == latest.number() + 1 and is_changed(cards, latest.corpus.cards, steps)
      }
    }
  }
}
