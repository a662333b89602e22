// The folder of saved work. It has a file for each design, and one that names the last design.
//
// Other windows use it too. Files are only ever replaced whole, so reading needs no lock. Anything
// that changes a file holds the folder's lock, and reads that file again first.
import file_changes { SaveBatch, SaveOptions }
import io { Folder }
import json { Json }
import parallel
import settings
import tasks
import ./app { DesignId }
import ./level { Level }
import ./puzzle { DesignNumber }
import ./work { Work }

const last_name = "last.json"

// Another window holds the lock for a few milliseconds, unless it has been stopped.
const lock_wait = 3s

data LastDesign { design: DesignId }

LastDesign is Json { is_saved = true }

fn decode_last(contents: [u8]) -> DesignId? {
  (json.decode_saved<LastDesign>(contents) catch _ { return none }).design
}

fn location() -> Path fails io.Error {
  found = (settings.path("XDG_DATA_HOME/needles")
      else settings.path("HOME/.local/share/needles")) catch _ {
    none
  }

  found else fail io.Error { path: "$XDG_DATA_HOME or $HOME", reason: :missing }
}

fn file_name(id: DesignId) -> Text { "{id.level.name}-{id.number}.json" }

fn design_in(name: Str) -> DesignId? {
  (level, number) = name.trim_suffix(".json").cut('-')
  id = DesignId {
    level: try Level.from_name(level),
    number: try DesignNumber.of(try (try number).to_int()),
  }

  if file_name(id) == name { id } else { none }
}

pub data Loaded {
  works: List<Work> = [],
  last: DesignId? = none,
  // Whether some saved work is left out, because it couldn't be read.
  is_partial: Bool = false,
}

pub fn load() -> Loaded {
  var loaded = Loaded {}
  loaded.read_folder() catch e { loaded.is_partial = e.reason is not :missing | :not_folder }
  loaded
}

fn Loaded.read_folder(edit self) {
  folder = Folder.open_to_edit(location())
  ids = folder.list_names().filter_map(name => design_in(name))
  files = ids.map(id => (id, folder.read(file_name(id))))

  // Nearly all of the time goes to inventing the designs.
  @works =
    parallel.map(files, ((id, contents)) => Work.decode(id, contents)).filter_map(work => work)
  @last = read(folder, last_name, contents => decode_last(contents))
}

fn read<T: Owned>(folder: Folder, name: Str, decode: fn([u8]) -> T?) -> T? {
  contents = folder.read(name) catch io.Error { reason: :missing, .. } { return none }
  decode(contents) else fail folder.error(name, :invalid)
}

pub data Outcome {
  // The designs whose work is now safely on the disk.
  saved: Set<DesignId> = Set(),
  failure: io.Error? = none,
}

// Saves each of these, and that the player is on the design `last`. A file that fails doesn't stop
// the others.
pub fn save(works: [Work], last: DesignId) -> Outcome {
  var outcome = Outcome {}
  outcome.write_folder(works, last) catch e {
    outcome.saved.clear()
    outcome.failure = e
  }

  outcome
}

fn Outcome.write_folder(edit self, works: [Work], last: DesignId) {
  folder = Folder.open_or_create(location())
  _lock = folder.lock(lock_wait)
  file_changes.save_many((edit batch) => {
    @stage_last(edit batch, folder, last) catch e { @failure = e }
    for work in works {
      @stage_work(edit batch, folder, work) catch e { @failure = e }
      if not tasks.yield_now() { fail folder.error("", :canceled) }
    }
  })
}

fn Outcome.stage_last(edit self, edit batch: SaveBatch, folder: Folder, design: DesignId) {
  _ = read(folder, last_name, contents => decode_last(contents))
  batch.stage(folder, last_name, SaveOptions {}, add => add(json.encode(LastDesign { design })))
}

fn Outcome.stage_work(edit self, edit batch: SaveBatch, folder: Folder, work: Work) {
  name = file_name(work.id)
  merged = work.over(read(folder, name, contents => Work.decode(work.id, contents)))
  if merged.game.is_started() {
    batch.stage(folder, name, SaveOptions {}, add => add(merged.encode()))
  } else {
    folder.remove(name)
  }

  @saved.add(work.id)
}
