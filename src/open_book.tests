import system { FakeDisk }
import ./book { used_book }
import ./reign { fallen }
import ./shelf { HeldLocks, Locks, env_with_state, first_file }

with Env = env_with_state(),
  Fs, Disk, FileInfo, FileControl = FakeDisk.new(),
  Locks = HeldLocks.new()

// Opens planet 1, and finishes a reign of this many minutes there.
fn with_reign_of(minutes: Size) -> OpenBook {
  var opened = OpenBook.open(1)
  _ = opened.book.finish(fallen(minutes, sacks: 0))
  opened
}

fn minutes_on_disk() -> List<Int> { shelf.read(1).annals.reigns.map(kept => kept.time) }

test "a book that's saved is there when the planet is next opened" {
  var opened = with_reign_of(10)
  expect not opened.is_saved()
  opened.save()
  expect opened.is_saved() and OpenBook.open(1).book == opened.book
}

test "whichever step of a save fails, the file is whole, and the next save works" {
  var opened = with_reign_of(10)
  opened.save()
  _ = opened.book.finish(fallen(20, sacks: 0))
  Fs.failing_changes = [each(0..8)]
  opened.save() catch _ { expect not opened.is_saved() }
  expect minutes_on_disk() == [20, 10] or (minutes_on_disk() == [10] and not opened.is_saved())

  Fs.failing_changes = []
  _ = opened.book.finish(fallen(30, sacks: 0))
  opened.save()
  expect minutes_on_disk() == [30, 20, 10]
}

test "a window that couldn't write at first saves once it can" {
  Fs.files["/state"] = []
  var opened = with_reign_of(10)
  expect opened.save() fails :failed(_)
  _ = Fs.files.swap_remove("/state")
  opened.save()
  expect minutes_on_disk() == [10]
  with Locks = HeldLocks.new() { expect OpenBook.open(1) fails :in_use(1) }
}

test "a window that had no lock doesn't save over another window's reigns" {
  Fs.files["/state"] = []
  var first = with_reign_of(10)
  _ = Fs.files.swap_remove("/state")
  with Locks = HeldLocks.new() {
    var second = with_reign_of(20)
    with Locks = HeldLocks.new() { expect first.save() fails :in_use(1) }
    second.save()
  }

  expect first.save() fails :changed(1)
  expect minutes_on_disk() == [20]
}

test "a file that's damaged during play is left alone" {
  var opened = with_reign_of(10)
  Fs.files[first_file] = [1, 2, 3]
  expect opened.save() fails :damaged(_)
  expect Fs.files[first_file] == [1, 2, 3]
}

test "a file that can't be read isn't taken for a blank one" {
  Fs.files[first_file] = used_book().encode()
  Fs.read.answer_next(:failed(each(:denied, :other)))
  expect OpenBook.open(1) fails :failed(_)
}

test "with no state folder named, a planet opens but can't be saved" {
  Env.vars.clear()
  var opened = with_reign_of(10)
  expect opened.save() fails :no_folder
}

test "a random planet isn't one that's kept, damaged, open elsewhere or ruled out" {
  Fs.files[first_file] = used_book().encode()
  Fs.files["/state/dawn/planet-2.reigns"] = []
  _ = OpenBook.open(3)
  with Locks = HeldLocks.new() {
    for drawn in 1..=5 { Random.below.answer_next(drawn) }
    expect OpenBook.open_blank(except: [4]).book == Book.new(5)
    expect Locks.has(5)
  }
}

test "a reign in a folder that can't be written is still taken up" {
  Fs.files[first_file] = used_book().encode()
  Fs.denied = ["/state/dawn/planet-1.lock"]
  var opened = OpenBook.open(1)
  expect opened.book == used_book()
  opened.book.give_up()
  expect opened.save() fails :failed(_)
  expect shelf.read(1) == used_book()
}
