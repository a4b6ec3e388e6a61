// A store is a folder with one file, the last published generation. This file opens one to read it,
// and publishing.stet replaces its generation.
//
// Here `path` is a store's path, as the coach named it, and `folder` is one that's open.
//
// Readers take no lock. The system frees an old generation when its last reader closes it.
part publishing

import file_changes
import io
import system { Disk }
import ./blocks { Damaged }
import ./cards { Card, Collection }
import ./changes { is_changed }
import ./generation { Encoding, Generation }
import ./script { Step }

pub data NothingPublished {}
pub data Outdated {}

const file_name = "generation"

// This can't interpolate `file_name`, so the `expect` keeps the two alike. A Str would count as
// data, which changes how a link is refused, and a Literal couldn't be checked against
// package.stet.
fn generation_path(path: Path) -> Path { "{path}/generation" }

expect generation_path("s").display() == "s/{file_name}"

// Every read of the file with this name so far has agreed with a file that has the encoding's
// cards, in any format.
spec fn has_held(name: Str, encoding: Encoding) -> Bool {
  encoding.has_its_cards() and io.holds(name, encoding.contents)
}

pub fn open(path: Path) -> Generation {
  // No other failure means that a store is empty.
  claim (fails NothingPublished) == any io.open(opened) failed error {
    opened == generation_path(path) and error.reason is :missing
  }

  claim if succeeds { result.name() == generation_path(path).display() }
  claim every encoding: Encoding {
    if succeeds and has_held(generation_path(path).display(), encoding) {
      result.has_cards_from(encoding)
    }
  }

  remove_leftovers(path)
  file = io.open(generation_path(path)) catch io.Error { reason: :missing, .. } {
    fail NothingPublished {}
  }

  Generation.open(file)
}

// Opens a generation whose index can be used. Only a publish brings an older one up to date.
pub fn open_indexed(path: Path) -> Generation {
  claim if succeeds { not result.is_outdated }
  claim every encoding: Encoding {
    if succeeds and has_held(generation_path(path).display(), encoding) and encoding.is_whole() {
      result.is_from(encoding)
    }
  }

  latest = open(path)
  if latest.is_outdated { fail Outdated {} }

  latest
}

// Opens a generation that a power cut can't take back. A publish that's stopped just after its
// rename leaves one that can be read, but isn't yet safe. Searches don't wait for the disk like
// this, and cards can still be exported from a disk that won't sync.
pub fn open_durable(path: Path) -> Generation {
  // A sync that came first could miss a publish in between.
  claim after open(_) returned _ { fails or io.sync_parent(generation_path(path)) returned _ }

  latest = open_indexed(path)
  io.sync_parent(generation_path(path))
  latest
}

// A publish that's killed can leave its half-written file behind, under a hidden name that nothing
// reads. This leaves alone one that's still being written. It may take one in the instant after
// it's created, and the save then starts again.
fn remove_leftovers(path: Path) {
  claim never uses files except [file_changes.remove_temps]

  _ = file_changes.remove_temps(path) catch e {
    // The caller reports a wrong path, and someone who may only read the store can still search it.
    if e.reason is not :missing | :not_folder | :denied | :read_only {
      Log.line("cards: couldn't tidy up: {e}")
    }
  }
}
