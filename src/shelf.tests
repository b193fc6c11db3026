import system { FakeDisk, FakeEnv }
import ./book { used_book }

// The tests of other modules keep their books in /state/dawn too.
pub fn env_with_state() -> FakeEnv {
  var env = FakeEnv.new()
  env.vars["XDG_STATE_HOME"] = "/state"
  env
}

pub const first_file = "/state/dawn/planet-1.reigns"

with Env = env_with_state(),
  Fs, Disk, FileInfo, FileControl = FakeDisk.new(),
  Locks = HeldLocks.new()

test "a book is kept under XDG_STATE_HOME, or else under HOME" {
  (state, file) = each(("/state", first_file), ("", "/ann/.local/state/dawn/planet-1.reigns"))
  Env.vars["XDG_STATE_HOME"] = state
  Env.vars["HOME"] = "/ann"
  expect read(1).is_blank()
  lock(1)
  write(used_book())
  expect Fs.files.has(file) and read(1) == used_book() and read(2).is_blank()
}

test "a blank book leaves no file" {
  lock(1)
  write(used_book())
  write(Book.new(1))
  expect not Fs.files.has(first_file)
}

test "a file that's empty, or is another planet's, is damaged" {
  Fs.files["/state/dawn/planet-2.reigns"] = each([], used_book().encode())
  expect read(2) fails :damaged("/state/dawn/planet-2.reigns")
}

test "a planet is locked by one window at a time" {
  lock(1)
  lock(1)
  with Locks = HeldLocks.new() {
    expect lock(1) fails :in_use(1)
    lock(2)
  }

  unlock(1)
  with Locks = HeldLocks.new() { lock(1) }
}

test "planets are listed by number, and other files are ignored" {
  expect planets().is_empty()
  for name in [
    "10.reigns", "2.reigns", "-3.reigns", "02.reigns", "+2.reigns", "4.lock", "x.reigns",
  ] {
    Fs.files["/state/dawn/planet-{name}"] = []
  }

  expect planets() == [-3, 2, 10]
}
