// The file that a week is kept in. A game locks it for as long as it runs.
//
// A save replaces the file in one step, so that a kill can't leave part of one. The new file has to
// be locked before it gets its name, or another game could take it first. `io.save` can't do that,
// and a separate lock file would need access to more than the one file that the player named.
import file_details
import io
import system { Overwrite, Stat }
import ./app { App }
import ./saved

pub type Problem = not_a_week | in_use | other_seed(u32) | changed

pub Problem is Shown {
  fn text(self) -> LogLine {
    match self {
      :not_a_week => "the file isn't a whole saved week"
      :in_use => "the file is open in another game"
      :other_seed(seed) => "the file holds week {seed}, and --seed differs"
      :changed => "the file was changed by something else, so it's been left as it is"
    }
  }
}

// A week takes a few kilobytes, so there's no need to read all of a file that's far larger.
const max_bytes = 1 << 20

type Locked { file: io.File, stat: Stat }

// A file as a save finds it in the week's place.
type Found { stat: Stat, contents: List<u8> }

// A file that this game has read or saved, and what it held then.
type OwnFile { locked: Locked, contents: List<u8> }

// There's usually just one. A save that may or may not have taken its place adds another, until a
// later save finds out which it was.
type OwnFiles { files: List<OwnFile> = [] }

// The view saves from a task of its own.
pub shared port Own = OwnFiles { add, replace_all, has_lock, has_contents, keep_only }
default Own = OwnFiles {}

fn OwnFiles.add(edit self, take own: OwnFile) { @files.push(own) }

fn OwnFiles.replace_all(edit self, take own: OwnFile) { @files = [own] }

fn OwnFiles.has_lock(self, stat: Stat) -> Bool {
  @files.any(own => own.locked.stat.is_same_file(stat))
}

fn OwnFiles.has_contents(self, contents: [u8]) -> Bool {
  @files.any(own => own.contents == contents)
}

// The file that's kept may have been overwritten with another's contents.
fn OwnFiles.keep_only(edit self, found: Found) {
  @files.retain(own => own.locked.stat.is_same_file(found.stat))
  for edit own in @files { own.contents = found.contents }
}

// Returns the week that's in the file, or none if there's no such file.
pub fn open(path: Path, seed: u32?) -> App? {
  locked = lock(path) catch io.Error { reason: :missing, .. } { return none }
  contents = locked.file.read_all(max_bytes) catch io.Error { reason: :too_large, .. } {
    fail Problem.not_a_week
  }

  kept = saved.decode(contents) else fail Problem.not_a_week
  state = App.reopened(kept) else fail Problem.not_a_week
  if seed is some(wanted) and wanted != kept.seed { fail Problem.other_seed(kept.seed) }
  Own.add(OwnFile { locked, contents })
  state
}

// Saves a week that's just begun. It never replaces a file, even one that has only now appeared.
pub fn create(path: Path, state: App) { write(path, state, :nothing) }

pub fn save(path: Path, state: App) {
  present = check_unchanged(path)
  if present is some(found) { hold(path, found) }
  overwrite: Overwrite = if present is none { :nothing } else { :writable }
  write(path, state, overwrite) catch io.Error { reason: :exists, .. } { fail Problem.changed }
}

// Returns the file that's there, if any. Fails if it holds anything but what this game read or
// saved last. Its size, time and identity can't tell that.
fn check_unchanged(path: Path) -> Found? {
  stat = try io.stat(path)
  if stat.kind is not :file { fail Problem.changed }
  contents = io.read(path, max_bytes) catch io.Error { reason: :too_large | :changed, .. } {
    fail Problem.changed
  }

  if not Own.has_contents(contents) { fail Problem.changed }
  Found { stat, contents }
}

// Makes this the game's one file. It may be a copy, so this fails if another game has it open.
fn hold(path: Path, found: Found) {
  if Own.has_lock(found.stat) {
    Own.keep_only(found)
  } else {
    Own.replace_all(OwnFile { locked: lock(path), contents: found.contents })
  }
}

fn lock(path: Path) -> Locked {
  // Only this mode can lock a file that the player may not write.
  file = match Disk.open(:path(path), :manage, :default) {
    :ok(handle) => io.File.of(handle, path.display())
    :failed(reason) => fail io.error(path, reason)
  }

  stat = file.stat()
  if stat.kind is not :file { fail Problem.not_a_week }
  file.lock(0s) catch io.Error { reason: :busy, .. } { fail Problem.in_use }

  // Another game may have saved since the file was opened, and let go of this old one.
  if not (io.stat(path) is some(present) and present.is_same_file(stat)) { fail Problem.in_use }
  Locked { file, stat }
}

fn write(path: Path, state: App, overwrite: Overwrite) {
  claim before Disk.publish(_, _, _) { overwrite is :nothing or check_unchanged returned _ }
  claim before Disk.publish(_, _, _) {
    if check_unchanged returned some(_) { hold returned _ }
  }

  contents = saved.encode(state.to_saved() else panic("only a week is saved"))

  // If the player named a link, it stays one.
  target = file_details.resolve_link(path)
  file_details.with_parent(target, (folder, name) => {
    draft = match Disk.draft(folder.handle, system.raw_name_bytes(name), overwrite, 0o666) {
      :ok(handle) => io.File.of(handle, path.display())
      :failed(reason) => fail io.error(path, reason)
    }

    put_in_place(draft, contents, path, overwrite)
  })

  io.sync_parent(target)
}

// Makes the draft the week's file, or else removes it.
fn put_in_place(take draft: io.File, contents: [u8], path: Path, overwrite: Overwrite) {
  // Once publishing has begun, the draft may be the week's file even if that fails.
  var in_doubt: Stat? = none
  stat = {
    filled = fill(draft, contents)

    // The disk may have taken a while, so look again at the last moment.
    if overwrite is not :nothing and check_unchanged(path) is some(found) { hold(path, found) }
    in_doubt = filled
    publish(draft, path)
    filled
  } catch e {
    _ = Disk.unlink(draft.handle)
    if in_doubt is some(filled) {
      Own.add(OwnFile { locked: Locked { file: draft, stat: filled }, contents })
    }

    fail e
  }

  Own.replace_all(OwnFile { locked: Locked { file: draft, stat }, contents })
}

fn fill(draft: io.File, contents: [u8]) -> Stat {
  draft.lock(0s)
  draft.add(contents)
  draft.sync()
  draft.stat()
}

fn publish(draft: io.File, path: Path) {
  match Disk.publish(draft.handle, even_if_canceled: true, stays_open: true) {
    :done => {}
    :failed(reason) => fail io.error(path, reason)
    else => fail io.error(path, :busy)
  }
}
