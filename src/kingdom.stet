// The kingdom on its legs: where it is, where it's steered, and how it walks.
import ./globe { Cell, Row }
import ./legs { Vigor }
import ./planet { Planet }
import ./sky { Place }

// A step that's under way.
pub data Stride { to: Cell, minutes: Size, walked: Size } where walked < minutes

// `cell` is the last cell that was reached, and `course` is the row that the player is steering
// for.
pub type Kingdom {
  pub readonly cell: Cell,
  pub readonly stride: Stride? = none,
  pub readonly course: Row,
  pub readonly is_camped: Bool = false,
  pub readonly vigor: Vigor = legs.full_vigor,
}
  claim if @stride is some(stride) { is_one_step_west(@cell, stride.to) }

pub spec fn is_one_step_west(from: Cell, to: Cell) -> Bool {
  to.column == (from.column + 1) % globe.columns and -1 <= to.row - from.row <= 1
}

pub spec fn Kingdom.is_on_open_ground(self, world: Planet) -> Bool {
  world.is_open(@cell) and if @stride is some(stride) { world.is_open(stride.to) }
}

pub fn Kingdom.new(cell: Cell) -> Kingdom { Kingdom { cell, course: cell.row } }

// Returns exactly where the kingdom is, which is between two cells during a stride.
pub fn Kingdom.place(self) -> Place {
  from = @cell.center()
  stride = @stride else return from
  northward = stride.to.center().north - from.north
  Place {
    west: from.west + globe.column_width * stride.walked / stride.minutes,
    north: from.north + northward * stride.walked / stride.minutes,
  }
}

// Moves the course by a row, unless it's at the edge of the map, and breaks camp.
pub fn Kingdom.steer(edit self, side: Side) {
  row = match side {
    :north => @course - 1
    :south => @course + 1
  }

  if Row.of(row) is some(course) { @course = course }
  @is_camped = false
}

pub type Side = north | south

pub fn Kingdom.set_camped(edit self, is_camped: Bool) { @is_camped = is_camped }

// The kingdom veers toward its course where it can, and otherwise goes straight on. It never veers
// away by itself, since getting around things is the player's job.
fn next_cell(world: Planet, from: Cell, course: Row) -> Cell? {
  if course < from.row and world.step(from, :northwest) is some(to) { return to }
  if course > from.row and world.step(from, :southwest) is some(to) { return to }
  world.step(from, :west)
}

pub fn Kingdom.is_barred(self, world: Planet) -> Bool {
  @stride is none and next_cell(world, @cell, @course) is none
}

// Returns the cells that the present course leads through, up to `count` of them.
pub fn Kingdom.way_ahead(self, world: Planet, count: Size) -> List<Cell> {
  var way = List<Cell>()
  if @stride is some(stride) { way.push(stride.to) }
  while way.size < count {
    way.push(next_cell(world, way.last() else @cell, @course) else break)
  }

  way
}

pub type Progress = rested | walked | arrived

pub fn Kingdom.pass_minute(edit self, world: Planet) -> Progress {
  claim if (old self).is_on_open_ground(world) { @is_on_open_ground(world) }
  claim if result is :arrived { is_one_step_west(old @cell, @cell) } else { @cell == old @cell }

  // It walks forever, unless it's told to camp or its way is barred.
  claim (result is :rested) == (old @is_camped or (old self).is_barred(world))

  progress = @advance(world)
  @vigor = if progress is :rested {
    legs.after_resting(@vigor)
  } else {
    legs.after_marching(@vigor)
  }

  progress
}

fn Kingdom.advance(edit self, world: Planet) -> Progress {
  if @is_camped { return :rested }
  stride = @stride else @next_stride(world) else {
    // Dropping a course that can't be followed lets a single key turn the other way.
    @course = @cell.row
    return :rested
  }

  if stride.walked + 1 < stride.minutes {
    @stride = Stride { ..stride, walked: stride.walked + 1 }
    return :walked
  }

  @cell = stride.to
  @stride = none
  :arrived
}

fn Kingdom.next_stride(self, world: Planet) -> Stride? {
  to = try next_cell(world, @cell, @course)
  Stride { to, minutes: legs.step_minutes(@cell.row, to.row, @vigor), walked: 0 }
}

// Wherever the kingdom is barred, steering one row to one side or the other gets it moving.
pub proof fn is_never_trapped(world: Planet, cell: Cell) {
  require world.is_open(cell)
  claim next_cell(world, cell, max(cell.row - 1, 0)) is not none
    or next_cell(world, cell, min(cell.row + 1, globe.rows - 1)) is not none
}
