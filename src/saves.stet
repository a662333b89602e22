// The folder of saved work. It has a file for each design, and one that names the last design.
//
// Other windows use it too. Files are only ever replaced whole, so reading needs no lock. Anything
// that changes a file holds the folder's lock, and reads that file again first.
import cores
import file_changes { SaveBatch, SaveOptions }
import io { Folder }
import json { Json }
import parallel
import settings
import system { FsError }
import tasks
import ./design_id { DesignId }
import ./level { Level }
import ./puzzle { DesignNumber }
import ./trouble { Trouble }
import ./work { Fingerprint, Work }

const last_name = "last.json"

// Another window holds the lock for a whole save. That's usually a few milliseconds, but on a slow
// disk it can be longer than this, and then what was waiting fails as busy.
const lock_wait = 3s

data LastDesign { design: DesignId }

LastDesign is Json { is_saved = true }

fn decode_last(contents: [u8]) -> DesignId? {
  (json.decode_saved<LastDesign>(contents) catch _ { return none }).design
}

fn location() -> Path fails io.Error {
  found = (settings.path("XDG_DATA_HOME/needles")
      else settings.path("HOME/.local/share/needles")) catch _ {
    none
  }

  found else fail io.Error { path: "$XDG_DATA_HOME or $HOME", reason: :missing }
}

fn file_name(id: DesignId) -> Text { "{id.level.name}-{id.number}.json" }

fn design_in(name: Str) -> DesignId? {
  (level, number) = name.trim_suffix(".json").cut('-')
  id = DesignId {
    level: try Level.from_name(level),
    number: try DesignNumber.of(try (try number).to_int()),
  }

  if file_name(id) == name { id } else { none }
}

pub data Loaded { works: List<Work> = [], last: DesignId? = none, trouble: Trouble = Trouble {} }

pub fn Loaded.fingerprints(self) -> Set<Fingerprint> {
  Set.of(@works.flat_map(work => work.fingerprints()))
}

pub fn load() -> Loaded {
  var loaded = Loaded {}
  loaded.read_folder() catch e {
    has_folder = e.reason is not :missing | :not_folder
    loaded.trouble.has_load_failed = has_folder and loaded.trouble.unread.is_empty()
  }

  loaded
}

fn Loaded.read_folder(edit self) {
  folder = Folder.open_to_edit(location())
  @read_good_files(folder)
  if @has_missed_a_file(folder) { @recheck_missed_files(folder) }
}

// This changes nothing, so it needs no lock. Any design that it can't load is left as `unread`.
fn Loaded.read_good_files(edit self, folder: Folder) {
  ids = folder.list_names().filter_map(name => design_in(name))
  files = ids.map(id => (id, try_read(folder, file_name(id))))

  // Nearly all of the time goes to inventing the designs.
  works = parallel.map(files, ((id, contents)) => Work.decode(id, try contents))
  for at, id in ids {
    if works[at] is some(work) { @works.push(work) } else { @trouble.unread.add(id) }
  }

  if try_read(folder, last_name) is some(contents) { @last = decode_last(contents) }
}

fn try_read(folder: Folder, name: Str) -> List<u8>? {
  folder.read(name) catch _ { none }
}

fn Loaded.has_missed_a_file(self, folder: Folder) -> Bool {
  if not @trouble.unread.is_empty() { return true }
  @last is none and folder.exists(last_name)
}

// Sets aside the files that are damaged. Each is read again first, under the lock, as another
// window may have replaced it with a good one by now.
fn Loaded.recheck_missed_files(edit self, folder: Folder) {
  _lock = folder.lock(lock_wait)
  for id in @trouble.unread.keys() {
    found = read_work(folder, id, edit @trouble) catch _ { continue }
    @trouble.unread.swap_remove(id)
    if found is some(work) { @works.push(work) }
  }

  @last = read_last(folder, edit @trouble)
}

// A design's file may hold a best. So one that's a link, or may not be read, makes this fail, and
// is neither moved nor saved over.
fn read_work(folder: Folder, id: DesignId, edit trouble: Trouble) -> Work? {
  claim if succeeds and result is some(work) { work.id == id }

  damage = [FsError.is_folder, :not_file]
  read_or_set_aside(
    folder,
    file_name(id),
    damage,
    edit trouble,
    contents => Work.decode(id, contents),
  )
}

// This file holds no work, and leaving one that can't be read would make every save fail.
fn read_last(folder: Folder, edit trouble: Trouble) -> DesignId? {
  damage = [FsError.is_folder, :not_file, :denied, :link]
  read_or_set_aside(folder, last_name, damage, edit trouble, contents => decode_last(contents))
}

// Returns what a file holds, or none if its name is now free. It's set aside if `decode` refuses
// it, or reading it fails for a reason in `damage`. The caller holds the lock.
fn read_or_set_aside<T: Owned>(
  folder: Folder,
  name: Str,
  damage: [FsError],
  edit trouble: Trouble,
  decode: fn([u8]) -> T?,
) -> T? {
  found = decode(folder.read(name)) catch e {
    if e.reason is :missing { return none }
    if not damage.has(e.reason) { fail e }
    none
  }

  if found is none {
    folder.rename_new(name, numbered_names(folder, "{name}.damaged").free)
    trouble.has_set_aside = true
  }

  found
}

data NumberedNames { taken: List<Text>, free: Text }

// Goes through the names STEM-1, STEM-2 and so on, as far as the first that's free.
fn numbered_names(folder: Folder, stem: Str) -> NumberedNames {
  var taken = List<Text>()
  loop {
    name = "{stem}-{taken.size + 1}"
    if not folder.exists(name) { return NumberedNames { taken, free: name } }
    taken.push(name)
  }
}

pub data Outcome {
  // The designs whose work is now safely on the disk.
  saved: Set<DesignId> = Set(),
  // This window's needles and routes that may now be on the disk, even if the save then failed.
  written: List<Fingerprint> = [],
  trouble: Trouble = Trouble {},
}

// Saves each of these, and that the player is on the design `last`. A file that fails doesn't stop
// the others. `known` has the needles and routes that this window has loaded or written.
pub fn save(works: [Work], last: DesignId, known: Set<Fingerprint>) -> Outcome {
  path = location() catch e { return Outcome { trouble: Trouble { failure: e } } }

  // The screen has to go on, to say that the work isn't saved, even if the disk doesn't answer.
  cores.without_blocking(() => {
    var outcome = Outcome {}
    outcome.write_folder(path, works, last, known) catch e { outcome.trouble.failure = e }
    outcome
  }) catch cores.Interrupted(_) {
    Outcome { trouble: Trouble { failure: io.error(path, :busy) } }
  }
}

fn Outcome.write_folder(
  edit self,
  path: Path,
  works: [Work],
  last: DesignId,
  known: Set<Fingerprint>,
) {
  folder = Folder.open_or_create(path)
  _lock = folder.lock(lock_wait)
  var staged = Set<DesignId>()
  file_changes.save_many((edit batch) => {
    @stage_last(edit batch, folder, last) catch e { @trouble.failure = e }
    for work in works {
      {
        @stage_work(edit batch, folder, work, known)
        _ = staged.add(work.id)
      } catch e {
        @trouble.failure = e
      }

      if not tasks.yield_now() { fail folder.error("", :canceled) }
    }
  })

  @saved = staged
}

fn Outcome.stage_last(edit self, edit batch: SaveBatch, folder: Folder, design: DesignId) {
  if read_last(folder, edit @trouble) == design { return }
  batch.stage(folder, last_name, SaveOptions {}, add => add(json.encode(LastDesign { design })))
}

fn Outcome.stage_work(
  edit self,
  edit batch: SaveBatch,
  folder: Folder,
  work: Work,
  known: Set<Fingerprint>,
) {
  name = file_name(work.id)
  earlier = read_work(folder, work.id, edit @trouble) catch e {
    @trouble.unread.add(work.id)
    fail e
  }

  merged = work.over(earlier)
  if earlier is some(other) and is_lost(other, merged, known) {
    @trouble.copies.add(keep_copy(folder, other))
  }

  @written.append(work.fingerprints())
  if merged.game.is_started() {
    batch.stage(folder, name, SaveOptions {}, add => add(merged.encode()))
  } else {
    folder.remove(name)
  }
}

// Whether saving `later` would destroy needles or a route in `earlier` that aren't `known`.
fn is_lost(earlier: Work, later: Work, known: Set<Fingerprint>) -> Bool {
  unknown = earlier.fingerprints().filter(route => not known.has(route))
  unknown.any(route => not later.fingerprints().has(route))
}

// Puts a copy of `work` safely on the disk, and returns its name.
fn keep_copy(folder: Folder, work: Work) -> Text {
  contents = work.encode().into_bytes()
  names = numbered_names(folder, "{file_name(work.id)}.kept")

  // A save that keeps failing mustn't fill the folder with copies.
  if names.taken.first_where(name => try_read(folder, name) == contents) is some(earlier) {
    folder.sync()
    return earlier
  }

  folder.save_new(names.free, contents, mode: SaveOptions {}.mode)
  names.free
}
