// A planet's book as one window has it open, and the rule for saving it over the planet's file.
import ./book { Book }
import ./shelf { Problem }

pub type OpenBook {
  pub book: Book,
  // What this window last knew the file to hold. After a failed write, it may be either of two.
  on_disk: List<Book>,
}

// If nothing can be written, the planet opens without its lock, and each save tries for that again.
pub fn OpenBook.open(planet_number: Int) -> OpenBook {
  claim if succeeds { result.on_disk == [result.book] }

  // A planet never opens on a guess. Its folder was looked into, and its book is what was read.
  claim if succeeds { shelf.refuse_if_out_of_reach returned _ }
  claim if succeeds {
    last shelf.read(planet_number) returned found and identical(result.book, found)
  }

  shelf.refuse_if_out_of_reach()
  try_to_lock(planet_number)
  book = shelf.read(planet_number)
  OpenBook { book, on_disk: [book] }
}

// Opens the planet whose unfinished reign was saved last, or else a blank one. A file that can't be
// read can't say when it was saved, and doesn't stop the others from being played.
pub fn OpenBook.open_latest() -> OpenBook {
  var saves = List<(Moment, Int)>()
  for planet_number in shelf.planets() {
    book = shelf.read(planet_number) catch _ { continue }
    if book.unfinished is some(unfinished) { saves.push((unfinished.saved_at, planet_number)) }
  }

  if saves.max() is some((_, latest)) { OpenBook.open(latest) } else { OpenBook.open_blank() }
}

// Opens a random planet on which nothing is kept, and that no other window has open.
pub fn OpenBook.open_blank(except: [Int] = []) -> OpenBook {
  claim result.book.is_blank() and not except.has(result.book.planet_number)

  // The number is short enough to pass on to a friend. The range grows in case they're all taken.
  var range = 100_000
  loop {
    planet_number = Random.below(range)
    range += 1
    if except.has(planet_number) or shelf.is_file_seen(planet_number) { continue }
    try_to_lock(planet_number) catch _ { continue }
    book = Book.new(planet_number)
    return OpenBook { book, on_disk: [book] }
  }
}

// Fails only if another window has the lock.
fn try_to_lock(planet_number: Int) {
  shelf.lock(planet_number) catch problem {
    if problem is :in_use(_) { fail problem }
  }
}

pub fn OpenBook.is_saved(self) -> Bool { @on_disk == [@book] }

pub fn OpenBook.save(edit self) {
  // A file is only replaced under its lock, and only if it holds what this window read or wrote.
  claim before shelf.write(written) {
    shelf.lock(written.planet_number) returned _
      and last shelf.read(written.planet_number) returned found
      and (found.is_blank() or (old @on_disk).has(found))
  }

  // It never comes to take another window's book for its own.
  claim every known in @on_disk {
    known == @book or known.is_blank() or (old @on_disk).has(known)
  }

  // The book counts as saved only once it has been written.
  claim identical(@book, old @book)
  claim if (old self).is_saved() { succeeds } else { succeeds == shelf.write(@book) returned _ }
  claim succeeds == @is_saved()

  if @is_saved() { return }
  shelf.lock(@book.planet_number)

  // Another window may have been here while this one had no lock, or a backup been put back.
  found = shelf.read(@book.planet_number)
  if not found.is_blank() and not @on_disk.has(found) { fail Problem.changed(@book.planet_number) }

  @on_disk = [found, @book]
  shelf.write(@book)
  @on_disk = [@book]
}
