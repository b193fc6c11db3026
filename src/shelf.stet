// The state folder, which has a file for each planet's book, and the locks that windows hold there.
import io
import settings
import system
import ./book { Book }

pub type Problem =
  | in_use(planet_number: Int)
  | changed(planet_number: Int)
  | damaged(file: Text)
  | no_folder
  | broken_link(folder: Text)
  | failed(io.Error)

pub Problem is Shown {
  fn text(self) -> LogLine {
    match self {
      :in_use(number) => "planet {number} is open in another window"
      :changed(number) => "planet {number}'s file has changed since this window read it"
      :damaged(file) => "{system.unquoted_line(file)} is damaged"
      :no_folder => "neither XDG_STATE_HOME nor HOME names a folder"
      :broken_link(dir) => "{system.unquoted_line(dir)} is a link that leads nowhere"
      :failed(e) => "{system.unquoted_line(e.unquoted())}"
    }
  }
}

fn folder() -> Path {
  found = (settings.path("XDG_STATE_HOME/dawn")
      else settings.path("HOME/.local/state/dawn")) catch _ {
    fail Problem.no_folder
  }

  found else fail Problem.no_folder
}

fn file_of(planet_number: Int) -> Path { "{folder()}/planet-{planet_number}.reigns" }

// Returns the numbers of the planets that have a file, from the lowest. Fails if the folder is out
// of reach, since it may then hold anything.
pub fn planets() -> List<Int> {
  dir = folder() catch _ { return [] }
  names = names_in(dir) catch io.Error(e) { fail Problem.failed(io.error(dir, e.reason)) }

  names
    .filter_map(name => {
      digits = try (try name.strip_prefix("planet-")).strip_suffix(".reigns")
      number = try digits.to_int()

      // A stray copy such as planet-01.reigns isn't planet 1's file.
      if digits == "{number}" { number } else { none }
    })
    .sorted()
}

fn names_in(dir: Path) -> List<Text> {
  if not io.exists(dir) { return [] }
  target = io.stat(dir) else fail Problem.broken_link(dir.display())
  if target.kind is not :folder { return [] }

  // A folder's mode can let its files be listed, and yet not be reached.
  names = io.list_names(dir)
  if names.first() is some(name) { _ = io.exists("{dir}/{name}") }
  names
}

// Returns false if the folder can't be looked into.
pub fn is_file_seen(planet_number: Int) -> Bool {
  io.exists(file_of(planet_number)) catch _ { false }
}

// Returns a blank book if the planet has no file.
pub fn read(planet_number: Int) -> Book {
  file = file_of(planet_number) catch _ { return Book.new(planet_number) }
  encoded = io.read(file) catch e {
    if e.reason is :missing | :not_folder { return Book.new(planet_number) }
    fail Problem.failed(e)
  }

  if Book.decode(encoded) is some(book) and book.planet_number == planet_number { return book }
  fail Problem.damaged(file.display())
}

// Replaces a planet's file, all at once. A blank book has no file.
pub fn write(book: Book) {
  file = file_of(book.planet_number)
  (if book.is_blank() { io.remove(file) } else { io.save(file, book.encode()) }) catch e {
    fail Problem.failed(e)
  }
}

// The locks are behind a port since they can't be copied, as the app's state is for every event.
pub shared port Locks = HeldLocks { has, hold, release }

pub type HeldLocks { by_planet: Map<Int, io.Lock> = Map() }

pub fn HeldLocks.new() -> HeldLocks { HeldLocks {} }

fn HeldLocks.has(self, planet_number: Int) -> Bool { @by_planet.has(planet_number) }

fn HeldLocks.hold(edit self, planet_number: Int, take held: io.Lock) {
  @by_planet[planet_number] = held
}

fn HeldLocks.release(edit self, planet_number: Int) { _ = @by_planet.swap_remove(planet_number) }

// Keeps other windows off a planet until it's unlocked or the program ends, even by a crash.
pub fn lock(planet_number: Int) {
  // The folder may have been removed since the lock was taken.
  dir = folder()
  io.make_folders(dir) catch e { fail Problem.failed(e) }
  if Locks.has(planet_number) { return }

  held = io.lock("{dir}/planet-{planet_number}.lock", 0s) catch e {
    fail if e.reason is :busy { Problem.in_use(planet_number) } else { Problem.failed(e) }
  }

  Locks.hold(planet_number, held)
}

pub fn unlock(planet_number: Int) { Locks.release(planet_number) }
