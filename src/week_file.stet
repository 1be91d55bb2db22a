// The file that a week is kept in. A game locks it for as long as it runs.
//
// A save replaces the file in one step, so that a kill can't leave part of one. The new file has to
// be locked before it gets its name, or another game could take it first. `io.save` can't do that,
// and a separate lock file would need access to more than the one file that the player named.
import file_details
import io
import system { Overwrite, Stat }
import ./app { App }
import ./saved

pub type Problem = not_a_week | in_use | other_seed(u32)

pub Problem is Shown {
  fn text(self) -> LogLine {
    match self {
      :not_a_week => "the file isn't a whole saved week"
      :in_use => "the file is open in another game"
      :other_seed(seed) => "the file holds week {seed}, and --seed differs"
    }
  }
}

// A week takes a few kilobytes, so there's no need to read all of a file that's far larger.
const max_bytes = 1 << 20

type Locked { file: io.File, stat: Stat }

// It keeps the locks from both before and after the latest save, since one that fails may leave
// either file in place.
type HeldLocks { held: List<Locked> = [] }

// The view saves from a task of its own.
pub shared port Locks = HeldLocks { add, has, keep_only }
default Locks = HeldLocks {}

fn HeldLocks.add(edit self, take locked: Locked) { @held.push(locked) }

fn HeldLocks.has(self, stat: Stat) -> Bool { @held.any(each => each.stat.is_same_file(stat)) }

fn HeldLocks.keep_only(edit self, stat: Stat) { @held.retain(each => each.stat.is_same_file(stat)) }

// Returns the week that's in the file, or none if there's no such file.
pub fn open(path: Path, seed: u32?) -> App? {
  locked = lock(path) catch io.Error { reason: :missing, .. } { return none }
  contents = locked.file.read_all(max_bytes) catch io.Error { reason: :too_large, .. } {
    fail Problem.not_a_week
  }

  kept = saved.decode(contents) else fail Problem.not_a_week
  state = App.reopened(kept) else fail Problem.not_a_week
  if seed is some(wanted) and wanted != kept.seed { fail Problem.other_seed(kept.seed) }
  Locks.add(locked)
  state
}

// Saves a week that's just begun. It never replaces a file, even one that has only now appeared.
pub fn create(path: Path, state: App) { write(path, state, :nothing) }

pub fn save(path: Path, state: App) {
  if io.stat(path) is some(present) {
    // If this game's file was moved or removed, another game may have one there now.
    if Locks.has(present) { Locks.keep_only(present) } else { Locks.add(lock(path)) }
    write(path, state, :writable)
  } else {
    create(path, state)
  }
}

fn lock(path: Path) -> Locked {
  // Only this mode can lock a file that the player may not write.
  file = match Disk.open(:path(path), :manage, :default) {
    :ok(handle) => io.File.of(handle, path.display())
    :failed(reason) => fail io.error(path, reason)
  }

  stat = file.stat()
  if stat.kind is not :file { fail Problem.not_a_week }
  file.lock(0s) catch io.Error { reason: :busy, .. } { fail Problem.in_use }

  // Another game may have saved since the file was opened, and let go of this old one.
  if not (io.stat(path) is some(present) and present.is_same_file(stat)) { fail Problem.in_use }
  Locked { file, stat }
}

fn write(path: Path, state: App, overwrite: Overwrite) {
  contents = saved.encode(state.to_saved() else panic("only a week is saved"))

  // If the player named a link, it stays one.
  target = file_details.resolve_link(path)
  file_details.with_parent(target, (folder, name) => {
    draft = match Disk.draft(folder.handle, system.raw_name_bytes(name), overwrite, 0o666) {
      :ok(handle) => io.File.of(handle, path.display())
      :failed(reason) => fail io.error(path, reason)
    }

    stat = fill(draft, contents) catch e {
      _ = Disk.unlink(draft.handle)
      fail e
    }

    outcome = Disk.publish(draft.handle, even_if_canceled: true, stays_open: true)
    if outcome is not :done { _ = Disk.unlink(draft.handle) }
    Locks.add(Locked { file: draft, stat })
    match outcome {
      :done => {}
      :failed(reason) => fail io.error(path, reason)
      else => fail io.error(path, :busy)
    }
  })

  io.sync_parent(target)
}

fn fill(draft: io.File, contents: [u8]) -> Stat {
  draft.lock(0s)
  draft.add(contents)
  draft.sync()
  draft.stat()
}
