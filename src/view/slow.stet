// Working out a split or a gathering can take minutes, and an interruption shouldn't wait for it.
import cores
import extra/term_ui as ui
import /src/app { App }

// Takes a step that leaves the catalog alone. After a signal, the step is dropped and the screen
// closes, since keys that were typed ahead were meant for what it would have shown.
pub fn work_out(edit app: App, step: pure fn(edit App)) {
  app = cores.compute(() => {
    var next = copy app
    step(edit next)
    next
  }) else return ui.quit()
}
