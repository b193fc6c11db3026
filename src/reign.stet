// One game: a kingdom on a planet, a minute at a time. It knows nothing of the screen.
import ./kingdom { Kingdom, Side }
import ./planet { Planet }
import ./sky { Height, Minute }

pub type Reign {
  pub readonly world: Planet,
  pub readonly realm: Kingdom,
  pub readonly time: Minute = 0,
}
  // The kingdom is never on a mountain or a sea, or stepping onto one.
  claim @realm.is_on_open_ground(@world)

pub type Order = steer(Side) | camp | march

pub fn Reign.new(take world: Planet) -> Reign { Reign { world, realm: Kingdom.new(planet.start) } }

pub fn Reign.sun_height(self) -> Height { sky.sun_height(@realm.place(), @time) }

pub fn Reign.obey(edit self, order: Order) {
  match order {
    :steer(side) => @realm.steer(side)
    :camp => @realm.set_camped(true)
    :march => @realm.set_camped(false)
  }
}

pub fn Reign.pass_minute(edit self) {
  @time += 1
  _ = @realm.pass_minute(@world)
}
