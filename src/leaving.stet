// The ways to leave the game: q and its questions, Ctrl-Z, Ctrl-C and signals. Each saves first.
import extra/term_ui as ui
import ./app { App }
import ./widgets { key_line }

// Goes over every page. It draws the question that q has led to, and reads q and Ctrl-Z.
pub fn show(edit state: App) {
  match state.question {
    some(:leave) => leave_dialog(edit state)
    some(:quit_unsaved) => quit_unsaved_dialog(edit state)
    none => {}
  }

  read_q(edit state)
  save_at_control_z(edit state)
}

// An open dialog hides every key that's read outside it, so the help has to call this too.
pub fn read_q(edit state: App) {
  if not ui.is_pressed(:char('q')) { return }
  if should_ask(state) { state.question = :leave } else { save_and_quit(edit state) }
}

// Q is beside the steering keys, so it asks, even on the map at minute 0. There's no reign to leave
// by mistake once it's over, or while the help is still offering to begin it.
fn should_ask(state: App) -> Bool {
  is_yet_to_begin = state.page is :help and state.game.time == 0
  not is_yet_to_begin and not state.game.is_over()
}

fn leave_dialog(edit state: App) {
  ui.dialog("leave", "Leave the throne?", width: :fixed(60), () => {
    key_line([("y", "save and quit"), ("n", "reign on"), ("g", "give up, and begin afresh")])
    if ui.is_pressed(:char('y')) {
      state.save()
      if state.loss_on_leaving() is none { ui.quit() } else { state.question = :quit_unsaved }
    }

    if ui.is_pressed(:char('n')) or ui.is_pressed(:escape) { state.question = none }
    if ui.is_pressed(:char('g')) { state.give_up() }
  })
}

fn quit_unsaved_dialog(edit state: App) {
  ui.dialog("unsaved", "Can't save. Quit anyway?", width: :fixed(36), () => {
    key_line([("y", "quit"), ("n", "reign on")])
    if ui.is_pressed(:char('y')) { save_and_quit(edit state) }
    if ui.is_pressed(:char('n')) or ui.is_pressed(:escape) { state.question = none }
  })
}

// It quits even if the save fails, and main then gives the reason.
fn save_and_quit(edit state: App) {
  state.save()
  ui.quit()
}

// Ctrl-Z goes on to stop the program, which may never get the terminal back if that freezes.
fn save_at_control_z(edit state: App) {
  ui.intercept_keys(event => {
    if event is :key(:char('z'), :ctrl) { state.save() }
    false
  })
}

// Ctrl-C and signals end the view without asking it, so this is called once it has ended.
pub fn save_if_interrupted(edit state: App, ending: ui.Ending) {
  if ending is :interrupted { as_cleanup(() => state.save()) }
}
