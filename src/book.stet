// All that's kept of one planet, and the bytes that it's saved as.
import bytes { Bytes }
import crc
import ./annals { Annals }
import ./reign { Reign }

pub data Unfinished { game: Frozen<Reign>, saved_at: Moment }
  where game.time > 0 and game.stores > 0

// The annals and the unfinished reign are saved together, so that no crash can leave a reign in
// both. A reign has its own copy of the land, so it doesn't depend on how planets are drawn.
pub type Book {
  pub readonly planet_number: Int,
  pub readonly annals: Annals,
  pub readonly unfinished: Unfinished?,
}

Book is Bytes { is_saved = true }

const checksum_size = 4

pub fn Book.new(planet_number: Int) -> Book {
  Book { planet_number, annals: Annals.new(), unfinished: none }
}

pub fn Book.is_blank(self) -> Bool { @annals.reigns.is_empty() and @unfinished is none }

// A reign that hasn't begun, or is over, leaves the book as it was.
pub fn Book.put_down(edit self, game: Reign, now: Moment) {
  claim identical(@annals, old @annals) and @planet_number == old @planet_number
  claim if game.time == 0 or game.stores == 0 {
    identical(@unfinished, old @unfinished)
  } else {
    @unfinished is some(kept) and identical(kept.game.value, game) and kept.saved_at == now
  }

  if game.time == 0 or game.is_over() { return }
  @unfinished = Unfinished { game: Frozen.of(game), saved_at: now }
}

pub fn Book.give_up(edit self) {
  claim @unfinished is none and identical(@annals, old @annals)

  @unfinished = none
}

// Moves a reign to the annals, and returns true if it took first place.
pub fn Book.finish(edit self, game: Reign) -> Bool {
  proved require game.is_over()
  claim @unfinished is none

  @unfinished = none
  @annals.enter(game) == 0
}

pub fn Book.encode(self) -> List<u8> {
  // Every part of every reign comes back just as it was.
  claim if Book.decode(result) returns decoded { decoded == self }

  var encoded = bytes.encode(self)
  encoded.put_be32(crc.crc32(0, encoded))
  encoded
}

// Returns none if the bytes are damaged.
pub fn Book.decode(encoded: [u8]) -> Book? {
  end = encoded.size - checksum_size
  if end < 0 or encoded.be32(end) != crc.crc32(0, encoded[..end]) { return none }
  bytes.try_decode<Book>(encoded[..end])
}
