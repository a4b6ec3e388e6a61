// A store is a folder with one file, the last published generation.
//
// Publishing writes the next generation beside it and renames that into its place, so the rename is
// the only moment when anything changes. Readers take no lock. The system frees an old generation
// when its last reader closes it.
import file_changes
import io
import ./blocks { Damaged }
import ./cards { Collection, Refusal }
import ./generation { Generation }
import ./script { Step }

pub data NothingPublished {}
pub data Refused { line_number: Int, refusal: Refusal }

// The disk may have failed after the rename, so either generation may be the published one.
pub data NotConfirmed { number: generation.Number, cause: io.Error }

pub data Published { number: generation.Number, card_count: Size }

fn generation_path(folder: Path) -> Path { "{folder}/generation" }

pub fn open(folder: Path) -> Generation {
  remove_leftovers(folder)
  file = io.open(generation_path(folder)) catch io.Error { reason: :missing, .. } {
    fail NothingPublished {}
  }

  Generation.open(file)
}

// A publish that's killed can leave its half-written file behind, under a hidden name that nothing
// reads. This leaves alone one that's still being written.
fn remove_leftovers(folder: Path) {
  _ = file_changes.remove_temps(folder) catch e {
    // The caller reports a wrong path, and someone who may only read the store can still search it.
    if e.reason is not :missing | :not_folder | :denied | :read_only {
      Log.line("cards: couldn't tidy up: {e}")
    }
  }
}

// Makes all of the changes to the latest generation, or none of them.
pub fn publish(folder: Path, take steps: List<Step>) -> Published {
  // The store changes in one step, and only if every change was accepted.
  claim never uses files except [
    files.read,
    io.make_folders,
    io.lock,
    io.save,
    file_changes.remove_temps,
  ]
  claim io.save.calls.size <= 1
  claim before io.save(_, _, _) { Collection.apply never failed }

  // It's only called published once a whole generation is safely on the disk.
  claim if succeeds {
    any io.save(path, contents, durable) returned _ {
      path == generation_path(folder) and durable and generation.encode returned contents
    }
  }

  io.make_folders(folder)
  _lock = io.lock("{folder}/")  // Without it, two coaches could each build on the same generation.

  (number, sorted_cards) = next_generation(folder, steps)
  io.save(generation_path(folder), generation.encode(number, sorted_cards)) catch cause {
    fail NotConfirmed { number, cause }
  }

  Published { number, card_count: sorted_cards.size }
}

fn next_generation(folder: Path, take steps: List<Step>) -> (generation.Number, List<cards.Card>) {
  var number: generation.Number = 1, collection = Collection.new()
  if (some(open(folder)) catch NothingPublished {} { none }) is some(latest) {
    number = latest.number().checked_add(1) else fail Damaged {}
    collection = latest.collection()
  }

  for step in take steps {
    collection.apply(take step.change) catch refusal {
      fail Refused { line_number: step.line_number, refusal }
    }
  }

  (number, collection.sorted_cards())
}
