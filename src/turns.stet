// Lets commands use a folder in the order in which they began waiting, as its lock alone doesn't.
//
// A command holds its place in the line by a shared lock on that byte of the folder. So the line
// needs no file and no right to write, and the system gives up a killed command's place.
import io
import system { Disk }
import tasks

// A command that changes the folder also holds the byte that's this far past its place.
const line_size = 1 << 60

const longest_pause = 16ms
const patience = 10s

// Questions wait for the changes that came before them, and a change waits for every command that
// did. The turn lasts until both `folder` and the result are dropped.
pub fn wait(folder: io.Folder, is_change: Bool) -> io.Lock {
  place = end_of_line(folder)
  hold(folder, place)
  if is_change { hold(folder, line_size + place) }
  if place > 0 {
    wait_until_free(folder, if is_change { 0 } else { line_size }, place)
  }

  // Commands that come at the same moment can share a place, and earlier versions have none.
  folder.lock(shared: not is_change)
}

// Returns a place that's behind every command that was already in the line.
fn end_of_line(folder: io.Folder) -> Int {
  var place = 0, stride = 1
  while is_held(folder, place, line_size - place) {
    if is_held(folder, place + stride, line_size - place - stride) {
      place += stride
      stride *= 2
    } else {
      place += 1
      stride = 1
    }
  }

  place
}

fn wait_until_free(folder: io.Folder, at: Int, count: Int) {
  var pause = 1ms, waited = 0ms
  while is_held(folder, at, count) {
    if tasks.sleep(pause) is not :woke { fail folder.error("", :canceled) }
    if waited < patience and waited + pause >= patience {
      Log.line("presum: still waiting for the commands that came earlier")
    }

    waited += pause
    pause = min(pause * 2, longest_pause)
  }
}

fn hold(folder: io.Folder, at: Int) {
  if Disk.lock(folder.handle, at, 1, :shared) is :failed(reason) { fail folder.error("", reason) }
}

// Whether another command holds any of these bytes.
fn is_held(folder: io.Folder, at: Int, count: Int) -> Bool {
  match Disk.is_locked(folder.handle, at, count) {
    :locked => true
    :unlocked => false
    :failed(reason) => fail folder.error("", reason)
  }
}
