// Signs of life: what's written in the folder that the camera writes into.
import cores
import io
import tasks

// Fails unless it can be read as a folder. A disk that hangs mustn't hold up the capture, so this
// returns false if there's no answer in time.
pub fn check_folder(folder: Path) -> Bool {
  _ = tasks.limit_waits(
    2s,
    () => cores.without_blocking(() => io.list_names(folder)),
  ) catch cores.Interrupted(_) {
    return false
  }

  true
}
