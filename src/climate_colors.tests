// All that's colored outside the maps can be read, on a white terminal and on a black one.
import colors
import extra/tui { Run }
import ./map_view { in_256_colors }
import ./reign
import ./testing/controls { up }
import ./testing/player { Player, fill_disk }
import ./view

with view

// ## Contrast, by WCAG's arithmetic

// Returns a color's relative luminance, as WCAG has it, or none if the terminal chooses the color.
fn luminance(color: Color) -> F64? {
  channels: [Int; 3] = match color {
    :rgb(red, green, blue) => [Int(red), Int(green), Int(blue)]
    :numbered(number) if number >= 232 => [8 + 10 * (Int(number) - 232); 3]
    :numbered(number) if number >= 16 => {
      (levels, at) = ([0, 95, 135, 175, 215, 255], Int(number) - 16)
      [levels[at / 36], levels[at / 6 % 6], levels[at % 6]]
    }
    else => return none
  }

  light = channels.map(channel => colors.srgb_to_linear(F64(channel) / 255.0))
  0.2126 * light[0] + 0.7152 * light[1] + 0.0722 * light[2]
}

// Returns the lowest contrast that a style has on a white terminal or a black one, in full color or
// in 256 colors. It's none if the terminal chooses both of its colors.
fn least_contrast(style: Style) -> F64? {
  var contrasts = List<F64>()
  for shown in [style, in_256_colors(style)] {
    (ink, ground) = (luminance(shown.color), luminance(shown.background))
    if ink is none and ground is none { return none }
    for (own_ink, own_ground) in [(0.0, 1.0), (1.0, 0.0)] {
      ratio = ((ink else own_ink) + 0.05) / ((ground else own_ground) + 0.05)
      contrasts.push(max(ratio, 1.0 / ratio))
    }
  }

  contrasts.min_by(ratio => ratio)
}

fn expect_readable(runs: [Run]) {
  faint = runs.filter(run => least_contrast(run.style) is some(ratio) and ratio < 4.5)
  expect faint.map(run => run.text) == []
}

// ## What's on the screen

test "the herald, the gauges, the legend and \"not saved\" can be read on white and on black" {
  (keys, minute, news) = each(
    ("", 100, "Reaped"),
    (" ", 100, "Heat in 0:30."),
    ("", 430, "Scorching!"),
    (up.repeat(5), 200, "Freezing!"),
  )
  var player = Player.new()
  player.press(keys)
  player.skip_to(minute)
  fill_disk()
  player.state.save()
  expect player.herald().contains(news) and player.top_line().ends_with("not saved")
  map_lines = player.frame().runs()
  for row in [0, 1, 21, 22] { expect_readable(map_lines[row]) }
  player.press("c")
  expect player.screen().lines()[21].starts_with("─ mild  < frost  ! heat")
  expect_readable(player.frame().runs()[21])
}

// Returns all that's on a screen of 80 by 24, but for the two maps.
fn Player.runs_outside_maps(edit self) -> List<Run> {
  map_width = match @state.page {
    :help | :map => 80
    :chronicle(_) | :past_chronicle(_, _) => 48
    :annals(_) => 0
  }

  var outside = List<Run>()
  for row, line in @frame().runs() {
    var column = 0
    for run in line {
      column += run.text.char_count()
      if not 2 <= row < 21 or column > map_width { outside.push(run) }
    }
  }

  outside
}

test "whatever keys are pressed, all that's colored outside the maps can be read" (
  choices: List<u8>,
  is_disk_full: Bool,
) {
  var player = Player.new()
  _ = player.state.kept.book.finish(reign.fallen(10, sacks: 0))
  if is_disk_full { fill_disk() }
  for choice in choices.first_items(12) {
    events = player.session.active_events()
    player.session.send_event(events[choice % events.size])
    _ = player.frame()
    if player.state.is_running() { player.skip(Int(choice)) }
    expect_readable(player.runs_outside_maps())
  }
}

test "frost, mild and heat look different on the herald's line, in 256 colors too" {
  styles = [("", 0), (" ", 160), (up.repeat(5), 200)].map(((keys, minute)) => {
    var player = Player.new()
    player.press(keys)
    player.skip_to(minute)
    player.frame().runs()[22][0].style
  })

  expect Set.of(styles.map(style => in_256_colors(style).color)).size == 3
}
