import ./reign { Order, first_planet }

type Orders = List<Order> where it.size <= 12

// Gives each order in turn, with 37 minutes after each, so that most are given during a step.
fn Reign.follow(edit self, orders: [Order]) {
  for order in orders {
    @obey(order)
    for _ in 0..37 { @pass_minute() }
  }
}

// Returns planet 1's book, with one reign in its annals and another that's unfinished.
pub fn used_book() -> Book {
  var book = Book.new(1), game = Reign.new(first_planet)
  game.follow([:march, :march, :march])
  put_down = game
  while not game.is_over() { game.pass_minute() }
  _ = book.finish(game)
  book.put_down(put_down, Moment.epoch())
  book
}

test "a reign that's read back goes on as the one that was put down" (
  before: Orders,
  after: Orders,
) {
  var game = Reign.new(first_planet), book = Book.new(1)
  game.follow([Order.march] + before)
  book.put_down(game, Moment.epoch())
  read_back = try Book.decode(book.encode())
  var taken_up = copy (try read_back.unfinished).game.value
  game.follow(after)
  taken_up.follow(after)
  expect taken_up == game
}

test "a reign at minute 0 isn't kept" {
  var book = Book.new(1)
  book.put_down(Reign.new(first_planet), Moment.epoch())
  expect book.is_blank()
}

test "any cut, changed byte or added byte is noticed" {
  encoded = used_book().encode()
  expect Book.decode(encoded) == used_book()
  expect Book.decode(encoded + [0]) is none
  for at in 0..encoded.size {
    var changed = copy encoded
    changed[at] ^= u8(1 + at % 255)
    expect Book.decode(changed) is none and Book.decode(encoded[..at]) is none
  }
}
