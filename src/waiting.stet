// Waits until there may be more to read, or until it's time to stop.
import sockets { SignalQueue }
import tasks
import unix { SignalKind, Watcher }
import ./log_files { LogFolder }

// Not every file system reports changes, so the log is looked at this often in any case.
const poll_interval = 1s

// A pause before each round lets a busy log be handled in batches, which take fewer syncs.
const pause = 50ms

pub type Waiter { watcher: Watcher?, log_name: Text }

// Call it before the first read, so that no change is missed.
pub fn Waiter.new(log: LogFolder) -> Waiter {
  if Watch.open() is :ok(watcher) and Watch.add(watcher, log.folder) is :ok(_) {
    return Waiter { watcher, log_name: log.name }
  }

  Log.line("untangle: can't watch {log.folder}, so it will be read every {poll_interval}")
  Waiter { watcher: none, log_name: log.name }
}

// Returns the signal, if that's what ended the wait.
pub fn Waiter.for_change(self, signals: SignalQueue) -> SignalKind? {
  if for_pause(signals) is some(signal) { return signal }

  (_, signal) = tasks.race(() => @until_log_changes(), () => signals.next(wait: poll_interval))
  signal
}

pub fn for_pause(signals: SignalQueue) -> SignalKind? { signals.next(wait: pause) }

fn Waiter.until_log_changes(self) {
  if @watcher is some(watcher) {
    while Watch.read(watcher) is :ok(changes) {
      if changes.any(change => change.name.starts_with(@log_name)) { return }
    }
  }

  _ = tasks.sleep(poll_interval)
}
