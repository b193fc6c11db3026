// The kingdom on its legs: where it is, where it's steered, and how it walks.
import bytes { Bytes }
import ./globe { Cell, Row }
import ./legs { Vigor }
import ./planet { Planet }
import ./sky { Place }

// A step that's under way. It keeps the pace that it began at.
pub data Stride { to: Cell, minutes: Size, walked: Size, is_forced: Bool = false }
  where walked < minutes

// `cell` is the last cell that was reached, and `course` is the row that the player is steering
// for. `is_forced` is the pace that the player wants for the next step.
pub type Kingdom {
  pub readonly cell: Cell,
  pub readonly stride: Stride? = none,
  pub readonly course: Row,
  pub readonly is_camped: Bool = false,
  pub readonly vigor: Vigor = legs.full_vigor,
  pub readonly is_forced: Bool = false,
}
  claim if @stride is some(stride) { is_one_step_west(@cell, stride.to) }
  claim if @stride is some(stride) {
    if stride.is_forced {
      legs.is_fair_forced_time(@cell.row, stride.to.row, stride.minutes)
    } else {
      legs.is_fair_time(@cell.row, stride.to.row, stride.minutes)
    }
  }

  claim not (@is_camped and @is_forced)

pub Kingdom is Bytes

pub spec fn is_one_step_west(from: Cell, to: Cell) -> Bool {
  to.column == (from.column + 1) % globe.columns and -1 <= to.row - from.row <= 1
}

pub spec fn Kingdom.is_on_open_ground(self, world: Planet) -> Bool {
  world.is_open(@cell) and if @stride is some(stride) { world.is_open(stride.to) }
}

// Says whether there's open ground in this row, one column west of a cell.
pub spec fn is_open_ahead(world: Planet, from: Cell, row: Int) -> Bool {
  0 <= row < 19 and world.is_open(Cell { column: (from.column + 1) % 48, row })
}

// Returns the row that a step from a cell should lead to, or none if the way is barred.
pub spec fn row_steered_to(world: Planet, from: Cell, course: Row) -> Int? {
  nearer = from.row + (course - from.row).sign()
  if is_open_ahead(world, from, nearer) { return nearer }
  if is_open_ahead(world, from, from.row) { from.row } else { none }
}

// Returns the course that the kingdom should be left with, if the player wants this one.
pub spec fn Kingdom.course_kept(self, world: Planet, wanted: Row) -> Row {
  if @stride is none and row_steered_to(world, @cell, wanted) is none { @cell.row } else { wanted }
}

spec fn is_steered(world: Planet, from: Cell, course: Row, to: Cell) -> Bool {
  is_one_step_west(from, to) and row_steered_to(world, from, course) is some(row) and to.row == row
}

// Says whether the step that's under way, or else one that began now, is a quickened one.
pub spec fn Kingdom.is_quickened(self) -> Bool {
  if @stride is some(stride) { stride.is_forced } else { @is_forced and @vigor >= 2 * 60 }
}

// Says how far a minute's march may take a kingdom, in arcminutes of longitude. Dawn does 15.
pub spec fn is_fair_march(from: Place, to: Place, is_quickened: Bool) -> Bool {
  westward = (to.west - from.west).floor_mod(360 * 60)
  is_equatorial = from.north.abs() < 8 * 60 or to.north.abs() < 8 * 60
  is_tropical = from.north.abs() < 16 * 60
  is_polar = from.north.abs() >= 64 * 60 and to.north.abs() >= 64 * 60

  // At the polar pace, a lap takes 18 hours at most.
  (not is_polar or westward >= 20)
    and if is_quickened {
      0 < westward <= 50 and (not is_equatorial or westward <= 15)
    } else {
      0 < westward <= 45 and (not is_tropical or westward < 15)
    }
}

pub fn Kingdom.new(cell: Cell) -> Kingdom { Kingdom { cell, course: cell.row } }

// Returns exactly where the kingdom is, which is between two cells during a stride.
pub fn Kingdom.place(self) -> Place {
  // It has come as far along the line between the two as it has through the stride's minutes.
  claim if @stride is some(stride) {
    result.west == 450 * @cell.column + 450 * stride.walked / stride.minutes
      and result.north
        == 480 * (9 - @cell.row)
          + 480 * (@cell.row - stride.to.row) * stride.walked / stride.minutes
  } else {
    result.west == 450 * @cell.column and result.north == 480 * (9 - @cell.row)
  }

  from = @cell.center()
  stride = @stride else return from
  northward = stride.to.center().north - from.north
  Place {
    west: from.west + globe.column_width * stride.walked / stride.minutes,
    north: from.north + northward * stride.walked / stride.minutes,
  }
}

// Moves the course by a row, unless it's at the edge of the map, and breaks camp.
pub fn Kingdom.steer(edit self, world: Planet, side: Side) {
  row = match side {
    :north => @course - 1
    :south => @course + 1
  }

  if Row.of(row) is some(course) { @course = course }
  @drop_barred_course(world)
  @is_camped = false
}

// Dropping a course as soon as it can't be followed lets a single key turn the other way.
fn Kingdom.drop_barred_course(edit self, world: Planet) {
  if @is_barred(world) { @course = @cell.row }
}

pub type Side = north | south

// Making camp eases the pace.
pub fn Kingdom.set_camped(edit self, is_camped: Bool) {
  @is_camped = is_camped
  if is_camped { @is_forced = false }
}

// Forces the pace or eases it, and breaks camp.
pub fn Kingdom.change_pace(edit self) {
  @is_forced = not @is_forced
  @is_camped = false
}

// The kingdom veers toward its course where it can, and otherwise goes straight on. It never veers
// away by itself, since getting around things is the player's job.
fn next_cell(world: Planet, from: Cell, course: Row) -> Cell? {
  if course < from.row and world.step(from, :northwest) is some(to) { return to }
  if course > from.row and world.step(from, :southwest) is some(to) { return to }
  world.step(from, :west)
}

pub fn Kingdom.is_barred(self, world: Planet) -> Bool {
  claim result == (@stride is none and row_steered_to(world, @cell, @course) is none)

  @stride is none and next_cell(world, @cell, @course) is none
}

// Returns the cells that the present course leads through, up to `count` of them.
pub fn Kingdom.way_ahead(self, world: Planet, count: Size) -> List<Cell> {
  // It starts with the step that's under way, and follows the rule that the walk follows.
  claim if @stride is some(stride) { result.first() == stride.to }
  claim every at, cell in result {
    (at == 0 and @stride is not none)
      or is_steered(world, if at == 0 { @cell } else { result[at - 1] }, @course, cell)
  }

  // It's only cut short where the kingdom will be barred.
  claim result.size >= count or row_steered_to(world, result.last() else @cell, @course) is none

  var way = List<Cell>()
  if @stride is some(stride) { way.push(stride.to) }
  while way.size < count {
    way.push(next_cell(world, way.last() else @cell, @course) else break)
  }

  way
}

pub type Progress = rested | walked | arrived

pub fn Kingdom.pass_minute(edit self, world: Planet) -> Progress {
  claim if (old self).is_on_open_ground(world) { @is_on_open_ground(world) }
  claim if result is :arrived { is_one_step_west(old @cell, @cell) } else { @cell == old @cell }

  // It walks forever, unless it's told to camp or its way is barred.
  claim (result is :rested) == (old @is_camped or (old self).is_barred(world))

  claim if result is :rested {
    @stride == old @stride
  } else {
    is_fair_march((old self).place(), @place(), (old self).is_quickened())
  }

  // Only the player changes the orders, except that a barred kingdom drops its course, and the pace
  // eases as a step begins that the legs can't pay for.
  spec begins_step = old @stride is none and result is not :rested
  claim @is_camped == old @is_camped
  claim @course == @course_kept(world, old @course)
  claim @is_forced == (old @is_forced and not (begins_step and old @vigor < 2 * 60))

  // A step goes where it's steered, and takes exactly the time that was set when it began.
  claim if begins_step {
    @stride is some(stride)
      and is_steered(world, @cell, @course, stride.to)
      and stride.walked == 1
      and stride.is_forced == (old self).is_quickened()
      and stride.minutes
        == if stride.is_forced {
          legs.forced_minutes(@cell.row, stride.to.row, old @vigor)
        } else {
          legs.step_minutes(@cell.row, stride.to.row, old @vigor)
        }
  }

  claim if old @stride is some(stride) and result is not :rested {
    if stride.walked + 1 == stride.minutes {
      @cell == stride.to and @stride is none
    } else {
      @stride == Stride { ..stride, walked: stride.walked + 1 }
    }
  }

  // A minute's rest undoes ten of marching, and a quickened step costs two hours more as it begins.
  spec paid = if begins_step and (old self).is_quickened() { 2 * 60 } else { 0 }
  claim @vigor == (old @vigor - paid + if result is :rested { 10 } else { -1 }).clamp(0, 36 * 60)

  // No step is quickened for free or on credit, and the legs pay for nothing else.
  claim if begins_step
      and @stride is some(stride)
      and stride.minutes < legs.step_minutes(@cell.row, stride.to.row, old @vigor) {
    old @is_forced and old @vigor >= 120 and @vigor == max(old @vigor - 121, 0)
  } else {
    @vigor >= old @vigor - 1
  }

  if @stride is some(stride) {
    proof share_of_a_minute(stride.walked, stride.minutes)
    proof veer_stays_within_a_row(@cell.row - stride.to.row, stride.walked + 1, stride.minutes)
  }

  progress = @advance(world)
  @drop_barred_course(world)
  @vigor = if progress is :rested {
    legs.after_resting(@vigor)
  } else {
    legs.after_marching(@vigor)
  }

  progress
}

pub fn Kingdom.a_minute_later(self, world: Planet) -> Kingdom {
  var later = self
  _ = later.pass_minute(world)
  later
}

// Returns the kingdom as it will be after so many minutes with no orders.
pub spec fn Kingdom.left_alone(self, world: Planet, minutes: Int) -> Kingdom {
  if minutes <= 0 { self } else { @left_alone(world, minutes - 1).a_minute_later(world) }
}

// However it's rounded, each minute of a stride covers about the same share of a column.
proof fn share_of_a_minute(walked: Int, minutes: Int) {
  require 0 <= walked < minutes and 9 <= minutes <= 42

  spec share = 450 * (walked + 1) / minutes - 450 * walked / minutes
  claim 0 < share <= 50 and (minutes < 11 or share <= 45) and (minutes > 22 or share >= 20)
  claim (minutes < 31 or share <= 15) and (minutes < 33 or share < 15)
}

proof fn veer_stays_within_a_row(rows_north: Int, walked: Int, minutes: Int) {
  require -1 <= rows_north <= 1 and 0 < walked <= minutes

  spec northward = 480 * rows_north * walked / minutes
  claim min(480 * rows_north, 0) <= northward <= max(480 * rows_north, 0)
}

fn Kingdom.advance(edit self, world: Planet) -> Progress {
  if @is_camped { return :rested }
  stride = @stride else @begin_stride(world) else return :rested
  if stride.walked + 1 < stride.minutes {
    @stride = Stride { ..stride, walked: stride.walked + 1 }
    return :walked
  }

  @cell = stride.to
  @stride = none
  :arrived
}

fn Kingdom.begin_stride(edit self, world: Planet) -> Stride? {
  to = try next_cell(world, @cell, @course)
  if @is_forced and legs.after_forcing(@vigor) is some(left) {
    minutes = legs.forced_minutes(@cell.row, to.row, @vigor)
    @vigor = left
    return Stride { to, minutes, walked: 0, is_forced: true }
  }

  @is_forced = false
  Stride { to, minutes: legs.step_minutes(@cell.row, to.row, @vigor), walked: 0 }
}

// Wherever the kingdom is barred, steering one row to one side or the other gets it moving.
pub proof fn is_never_trapped(world: Planet, cell: Cell) {
  require world.is_open(cell)
  claim next_cell(world, cell, max(cell.row - 1, 0)) is not none
    or next_cell(world, cell, min(cell.row + 1, globe.rows - 1)) is not none
}
