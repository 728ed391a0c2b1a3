// Frees the disk space of bad copies and deleted jobs, a little at a time so that uploads go on.
import tasks
import ./state { database }

pub fn run() {
  var pause = 0s
  while tasks.sleep(pause) is :woke {
    pause = 1s
    if not database.state().has_discards() { continue }
    state.change_to_free_space(saved => saved.sweep()) catch e {
      if not tasks.is_canceled() { Log.line("can't remove discarded files: {e}") }
      pause = 10s
      continue
    }

    pause = 0s
  }
}
