// The state folder, which has a file for each planet's book, and the locks that windows hold there.
import io
import settings
import system
import ./book { Book }

pub type Problem =
  | in_use(planet_number: Int)
  | changed(planet_number: Int)
  | damaged(file: Text)
  | no_folder
  | broken_link(folder: Text)
  | failed(io.Error)

pub Problem is Shown {
  fn text(self) -> LogLine {
    match self {
      :in_use(number) => "planet {number} is open in another window"
      :changed(number) => "planet {number}'s file has changed since this window read it"
      :damaged(file) => "{system.unquoted_line(file)} is damaged"
      :no_folder => "neither XDG_STATE_HOME nor HOME names a folder"
      :broken_link(dir) => "{system.unquoted_line(dir)} is a link that leads nowhere"
      :failed(e) => "{system.unquoted_line(e.unquoted())}"
    }
  }
}

// ## The folder

// Returns none if the environment doesn't name one.
fn folder() -> Path? {
  (settings.path("XDG_STATE_HOME/dawn") else settings.path("HOME/.local/state/dawn")) catch _ {
    none
  }
}

// All reading goes through here, since this is the rule for when nothing is kept. It returns none
// if no folder is named, if what `look` wants isn't there, or if a file is in a folder's place. Any
// other error is a failure, since a reign may be behind it.
fn look_in_folder<T: Owned>(look: fn(Path) -> T fails io.Error | Problem) -> T? {
  dir = try folder()
  found = look(dir) catch io.Error(e) {
    if e.reason is :missing | :not_folder { return none }
    fail Problem.failed(e)
  }

  some(found)
}

// The names in the folder, or why it's out of reach. It may then hold anything.
type Survey = names(List<Text>) | out_of_reach(Problem)

fn survey() -> Survey {
  names = look_in_folder(dir => {
    // Whichever call fails, it's the folder that the player is told about.
    names_in(dir) catch io.Error(e) { fail io.error(dir, e.reason) }
  }) catch problem {
    return :out_of_reach(problem)
  }

  :names(names else [])
}

fn names_in(dir: Path) -> List<Text> {
  // Listing a broken link would only say that it's missing.
  if is_broken_link(dir) { fail Problem.broken_link(dir.display()) }

  names = io.list_names(dir)
  if names.first() is some(name) and why_unreachable("{dir}/{name}") is some(e) { fail e }
  names
}

fn is_broken_link(path: Path) -> Bool { io.exists(path) and io.stat(path) is none }

// A folder's mode can let its files be listed, and yet not be reached. That only shows when one of
// them is asked about.
fn why_unreachable(file: Path) -> io.Error? {
  _ = io.exists(file) catch e { return e }
  none
}

pub fn refuse_if_out_of_reach() {
  if survey() is :out_of_reach(problem) { fail problem }
}

// ## The planets' files

fn file_in(dir: Path, planet_number: Int) -> Path { "{dir}/planet-{planet_number}.reigns" }

fn planet_of(name: Str) -> Int? {
  digits = try (try name.strip_prefix("planet-")).strip_suffix(".reigns")
  number = try digits.to_int()

  // A stray copy such as planet-01.reigns isn't planet 1's file.
  if digits == "{number}" { number } else { none }
}

// Returns the numbers of the planets that have a file, from the lowest.
pub fn planets() -> List<Int> {
  match survey() {
    :names(names) => names.filter_map(name => planet_of(name)).sorted()
    :out_of_reach(problem) => fail problem
  }
}

// Returns false if the folder is out of reach, so that a new planet can still be played.
pub fn is_file_seen(planet_number: Int) -> Bool {
  (look_in_folder(dir => io.exists(file_in(dir, planet_number))) == true) catch _ { false }
}

// Returns a blank book if the planet has no file.
pub fn read(planet_number: Int) -> Book {
  look_in_folder(dir => read_in(dir, planet_number)) else Book.new(planet_number)
}

fn read_in(dir: Path, planet_number: Int) -> Book {
  file = file_in(dir, planet_number)
  if Book.decode(io.read(file)) is some(book) and book.planet_number == planet_number {
    return book
  }

  fail Problem.damaged(file.display())
}

// Replaces a planet's file, all at once. A blank book has no file.
pub fn write(book: Book) {
  file = file_in(folder() else fail Problem.no_folder, book.planet_number)
  (if book.is_blank() { io.remove(file) } else { io.save(file, book.encode()) }) catch e {
    fail Problem.failed(e)
  }
}

// ## The locks

// The locks are behind a port since they can't be copied, as the app's state is for every event.
pub shared port Locks = HeldLocks { has, hold, release }

pub type HeldLocks { by_planet: Map<Int, io.Lock> = Map() }

pub fn HeldLocks.new() -> HeldLocks { HeldLocks {} }

fn HeldLocks.has(self, planet_number: Int) -> Bool { @by_planet.has(planet_number) }

fn HeldLocks.hold(edit self, planet_number: Int, take held: io.Lock) {
  @by_planet[planet_number] = held
}

fn HeldLocks.release(edit self, planet_number: Int) { _ = @by_planet.swap_remove(planet_number) }

// Keeps other windows off a planet until it's unlocked or the program ends, even by a crash.
pub fn lock(planet_number: Int) {
  // The folder may have been removed since the lock was taken.
  dir = folder() else fail Problem.no_folder
  io.make_folders(dir) catch e { fail Problem.failed(e) }
  if Locks.has(planet_number) { return }

  held = io.lock("{dir}/planet-{planet_number}.lock", 0s) catch e {
    fail if e.reason is :busy { Problem.in_use(planet_number) } else { Problem.failed(e) }
  }

  Locks.hold(planet_number, held)
}

pub fn unlock(planet_number: Int) { Locks.release(planet_number) }
