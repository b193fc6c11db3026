// A damaged file or a state folder that's out of reach is refused, and never passes for no reigns.
import file_details
import io
import server/scenarios { CommandResult, read_file_bytes, run_command, write_file }
import ../shelf { first_file }
import ../testing/window {
  Window, on_machine, on_machine_with_linked_folder, printed_annals, reign_until, saved_book,
  second_totals, totals_on_opening,
}

// ## Damaged files

test "a damaged file is refused and left alone, and other planets play" with scenarios {
  is_cut = each(true, false)
  on_machine(() => {
    reign_until(100).put_down()
    reign_until(100, planet: "2", orders: " ").put_down()
    var damaged = read_file_bytes(first_file) else panic("it wasn't saved")
    if is_cut { damaged.truncate(damaged.size / 2) } else { damaged[damaged.size - 9] ^= 1 }
    write_file(first_file, damaged)

    refused = Window.new("1")
    expect refused.ending().0 == 1 and refused.process.stderr() == "dawn: {first_file} is damaged\n"
    expect totals_on_opening("2") == second_totals and totals_on_opening("") == second_totals
    expect run_command("--annals") == CommandResult {
      exit_code: 1,
      stdout: "Planet 2, unfinished. Reigned for 1 hour: 0 laps walked, 0 sacks reaped.\n",
      stderr: "dawn: {first_file} is damaged\n",
    }

    expect read_file_bytes(first_file) == damaged
  })
}

test "--annals doesn't say that there are no reigns if it met a damaged file" with scenarios {
  on_machine(() => {
    write_file(first_file, "")
    expect run_command("--annals")
      == CommandResult { exit_code: 1, stderr: "dawn: {first_file} is damaged\n" }
  })
}

// ## The state folder

test "a state folder whose disk is away is refused, and its reign goes on when it's back"
    with scenarios {
  on_machine_with_linked_folder(() => {
    io.rename("/disk/reigns", "/disk/away")
    for arguments in ["--annals", "", "1"] {
      refused = Window.new(arguments)
      expect refused.ending().0 == 1 and refused.process.stdout() == ""
      expect refused.process.stderr() == "dawn: /state/dawn is a link that leads nowhere\n"
    }

    fresh = Window.new("--new")
    expect fresh.shows("begin the reign")
    fresh.press("q")
    expect fresh.ending() == (0, "")

    io.rename("/disk/away", "/disk/reigns")
    Window.new("1").put_down()
    expect saved_book("/disk/reigns/planet-1.reigns").unfinished?.game.time == 100
  })
}

type Obstacle = gone | link_to_gone | link_to_itself | disk_is_file | mode(Int) | disk_mode(Int)

fn put_in_the_way(obstacle: Obstacle) {
  match obstacle {
    :gone => io.rename("/disk", "/away")
    :link_to_gone => {
      io.rename("/disk/reigns", "/away")
      file_details.make_symlink("/nowhere", "/disk/reigns")
    }
    :link_to_itself => {
      io.rename("/disk/reigns", "/away")
      file_details.make_symlink("/disk/reigns", "/disk/reigns")
    }
    :disk_is_file => {
      io.rename("/disk", "/away")
      write_file("/disk", "")
    }
    :mode(mode) => file_details.chmod("/disk/reigns", mode)
    :disk_mode(mode) => file_details.chmod("/disk", mode)
  }
}

test "whatever is in the way of a saved reign, it's either found or its folder is named"
    with scenarios {
  set_time_limit(120s)
  obstacle = match each(0..3) {
    0 => each(Obstacle.gone, :link_to_gone, :link_to_itself, :disk_is_file)
    1 => :mode(each(0..8) * 0o100)
    else => :disk_mode(each(0..8) * 0o100)
  }

  is_in_reach = obstacle is :mode(0o500 | 0o700) | :disk_mode(0o100 | 0o300 | 0o500 | 0o700)
  on_machine_with_linked_folder(() => {
    put_in_the_way(obstacle)
    for arguments in ["--annals", "", "1"] {
      window = Window.new(arguments)
      if is_in_reach {
        expect window.shows(if arguments == "--annals" { "unfinished." } else { "Paused." })
        window.crash()
      } else {
        expect window.ending().0 == 1 and window.process.stdout() == ""
        expect window.process.stderr().lines() is [line]
          and line.starts_with("dawn: /state/dawn")
          and not line.contains("planet-")
      }
    }

    expect Window.new("--new").shows("begin the reign")
  })
}

test "a state folder that isn't there or can't be made has no reigns, and the game plays"
    with scenarios {
  state_home = each("/missing", "/file", "/file/below", "/sealed", "/crowded", "/empty")
  on_machine(state_home, () => {
    write_file("/file", "")
    write_file("/crowded/dawn", "")
    io.make_folders("/empty/elsewhere")
    file_details.make_symlink("/empty/elsewhere", "/empty/dawn")
    io.make_folders("/sealed")
    file_details.chmod("/sealed", 0o500)
    expect printed_annals() == ["No reigns yet."]
    for arguments in ["", "1"] { expect Window.new(arguments).shows("begin the reign") }
  })
}
