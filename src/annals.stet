// The best finished reigns on one planet, with their whole chronicles.
import bytes { Bytes }
import ./reign { Reign }

const places = 5

// The best is first. The reigns are frozen since the app's state is copied for every event.
pub type Annals { pub readonly reigns: List<Frozen<Reign>> = [] }
  claim @reigns.size <= 5
  claim every kept in @reigns { kept.is_over() }
  // allow(slow-guard): there are at most five.
  claim every later in 0..@reigns.size {
    every earlier in 0..later { not outranks(@reigns[later].value, @reigns[earlier].value) }
  }

pub Annals is Bytes

pub fn Annals.new() -> Annals { Annals {} }

fn outranks(game: Reign, rival: Reign) -> Bool {
  // The longer ranks higher, and then the one that reaped more.
  claim result
    == if game.time == rival.time {
      game.record.harvest() > rival.record.harvest()
    } else {
      game.time > rival.time
    }

  (game.time, game.record.harvest()) > (rival.time, rival.record.harvest())
}

// Returns how many of the kept reigns rank above this one. If that's five, it isn't kept.
pub fn Annals.enter(edit self, game: Reign) -> Size {
  proved require game.is_over()

  // It goes above just the reigns that it outranks, so of two that tie, the first stays higher.
  claim result <= old @reigns.size
  claim every at, kept in old @reigns { outranks(game, kept.value) == (at >= result) }

  // It's written once, as it ended, and the others move down whole. Only a sixth is dropped.
  claim @reigns.size == min(old @reigns.size + 1, 5)
  claim every at, kept in @reigns {
    if at == result {
      identical(kept.value, game)
    } else {
      identical(kept, (old @reigns)[if at < result { at } else { at - 1 }])
    }
  }

  // No place is ever lost, or given to a shorter reign than it had.
  claim every at, kept in old @reigns { @reigns[at].time >= kept.time }

  place = @reigns.find_where(kept => outranks(game, kept.value)) else @reigns.size
  @reigns.insert(place, Frozen.of(game))
  @reigns.truncate(places)
  place
}

// For claims, which can't make a call that edits.
pub fn Annals.with_reign(self, game: Reign) -> Annals {
  proved require game.is_over()

  var later = self
  _ = later.enter(game)
  later
}
