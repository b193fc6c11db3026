// These compare the page with a diary that's kept by watching a reign, and not from its chronicle.
import ./reign { Order }

type Orders = List<Order> where it.size <= 24

// `step` is how many steps had been finished when the minute began.
data Watched { step: Size, is_rest: Bool, sun: Int }
data Stop { cell: Cell, sacks: Int }

type Diary { game: Reign, route: List<Stop>, minutes: List<Watched> = [] }

fn Diary.new(row: globe.Row) -> Diary {
  cell = Cell { column: 0, row }
  Diary { game: reign.reign_at(cell, 0, stores: 100_000_000), route: [Stop { cell, sacks: 0 }] }
}

// Gives an order and watches what follows, steering around whatever bars the way.
fn Diary.watch(edit self, order: Order, minutes: Int) {
  @game.obey(order)
  for _ in 0..minutes {
    (cell, place, stores) = (@game.realm.cell, @game.realm.place(), @game.stores)
    @game.pass_minute()
    is_rest = @game.realm.place() == place
    @minutes.push(Watched { step: @route.size - 1, is_rest, sun: @game.sun_height() })

    // A minute always costs less than a sack.
    sacks = (@game.stores - stores).ceil_div(1000)
    if @game.realm.cell != cell { @route.push(Stop { cell: @game.realm.cell, sacks }) }
    if is_rest and not @game.realm.is_camped {
      @game.obey(:steer(if @game.world.step(cell, :northwest) is none { :south } else { :north }))
    }
  }
}

fn clock(minutes: Int) -> Text { "{minutes / 60}:{minutes % 60 / 10}{minutes % 10}" }

fn Diary.figures(self, lap: Size) -> List<Text> {
  minutes = @minutes.filter(minute => minute.step / 48 == lap)
  sacks = @route[48 * lap..].first_items(48).sum(stop => stop.sacks)
  ["{lap + 1}", clock(minutes.size), clock(minutes.count(minute => minute.is_rest)), "{sacks}"]
}

const seasons = ["spring", "summer", "summer", "autumn", "autumn", "winter", "winter", "spring"]

fn Diary.story(self, lap: Size) -> Text {
  days = @minutes.count(minute => minute.step / 48 < lap) / 1440
  frost = clock(@minutes.count(minute => minute.step / 48 == lap and minute.sun < -600))
  heat = clock(@minutes.count(minute => minute.step / 48 == lap and minute.sun > 1680))
  opening = "Lap {lap + 1} began on day {days + 1}, in {seasons[days % 8]}"
  "{opening}. It froze for {frost} and scorched for {heat}."
}

// Returns the line that leads on from a step, and the mark that's drawn at it.
fn Diary.signs(self, step: Size) -> (Char, Char) {
  next = @route.get(step + 1) else return (' ', '♜')
  line = ['\\', '─', '/'][next.cell.row - @route[step].cell.row + 1]
  minutes = @minutes.filter(minute => minute.step == step)
  frost = minutes.count(minute => minute.sun < -600)
  heat = minutes.count(minute => minute.sun > 1680)
  if @route[step].sacks > 0 { return (line, '*') }
  if minutes.count(minute => minute.is_rest) >= 10 { return (line, 'o') }
  (line, if heat > frost { '!' } else if frost > 0 { '<' } else { line })
}

// Returns one row of the map, which has the west on its left.
fn Diary.map_row(self, row: globe.Row, lap: Size, is_wide: Bool) -> Text {
  var text = ""
  for column in reverse 0..48 {
    (cell, step) = (Cell { column, row }, 48 * lap + column)
    land = match @game.world.terrain(cell) {
      :mountain => '^'
      :sea => '~'
      else => ' '
    }

    if @route.get(step)?.cell == cell {
      (line, sign) = @signs(step)
      text.add(if is_wide { "{line}{sign}" } else { "{sign}" })
    } else {
      text.push_char(if @route.any(stop => stop.cell == cell) { '·' } else { land })
      if is_wide { text.push_char(land) }
    }
  }

  text
}

fn Diary.check_page(self, lap: Size, is_wide: Bool) {
  var session = ui.Session.new((if is_wide { 126 } else { 80 }, 21))
  frame = session.render((edit provider) => with ui.View = edit provider { _ = show(@game, lap) })
  screen = frame.text()
  lines = screen.lines()
  expect lines[19].starts_with("─ mild  < frost  ! heat  * harvest  o rest  ♜ the kingdom")
  expect lines[20] == @story(lap)

  map_width = if is_wide { 96 } else { 48 }
  laps = (@route.size - 1) / 48 + 1
  for row in 0..19 {
    characters = "{lines[row]}{" ".repeat(map_width)}".char_list()
    expect characters[..map_width] == @map_row(row, lap, is_wide).char_list()

    beside = characters[map_width..].map(character => "{character}").join("")
    figures = beside.words().map(word => "{word}")
    if row == 0 {
      expect figures == ["Lap", "Hours", "Rest", "Sacks"]
    } else {
      expect figures == if row <= laps { @figures(row - 1) } else { [] }
    }
  }
}

fn Diary.check_every_page(self) {
  laps = (@route.size - 1) / 48
  for lap in 0..=laps {
    for is_wide in [false, true] { @check_page(lap, is_wide) }
  }

  sacks = @route.sum(stop => stop.sacks).with_noun("sack", "sacks")
  time = words.days_and_hours(@minutes.size)
  expect summary(@game)
    == "Reigned for {time}: {laps.with_noun("lap", "laps")} walked, {sacks} reaped."
}

test "the chronicle shows each lap as it was walked" (orders: Orders) {
  var diary = Diary.new(5)
  for order in orders { diary.watch(order, 170) }
  diary.check_every_page()
}

// It wanders north and south, and camps now and then.
fn long_reign() -> Diary {
  var diary = Diary.new(5)
  for side in [Order.steer(:north), :steer(:south), :steer(:south), :steer(:north)] {
    for _ in 0..5 { diary.watch(side, 200) }
    diary.watch(:camp, 130)
    diary.watch(:march, 700)
  }

  diary
}

test "the chronicle tells apart the rest, frost, heat and harvests of a long reign" {
  diary = long_reign()
  expect diary.route.size > 4 * 48
  marks = Set.of(List.filled_by(diary.route.size, step => diary.signs(step).1))
  expect marks == Set.of(`*o!<\─/♜`.char_list())
  diary.check_every_page()
}

test "a rest is marked from its tenth minute" {
  (minutes, sign) = each((9, '─'), (10, 'o'))
  var diary = Diary.new(0)
  diary.watch(:camp, minutes)
  diary.watch(:march, 11)
  expect diary.signs(0).1 == sign
  diary.check_every_page()
}

test "the list has room for a lap of over 100 hours" {
  var diary = Diary.new(0)
  diary.watch(:camp, 100 * 60)
  diary.check_every_page()
}

test "each step of the selected lap has the color that the legend gives its climate" {
  var seen = Set<Char>()
  game = long_reign().game
  for lap in 0..game.record.lap_count() {
    var frame = Frame.new((48, 19))
    draw_map(edit frame, game, lap, 1)
    for run in frame.runs().join([]) {
      for (sign, climate) in [('<', Climate.frost), ('─', :mild), ('!', :heat)] {
        if not run.text.char_list().has(sign) { continue }
        expect run.style.color == climate_style(climate).color
        seen.add(sign)
      }
    }
  }

  expect seen.size == 3
}
