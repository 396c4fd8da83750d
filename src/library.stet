// All of the program's access to files.
part loading

import file_details
import io
import json
import system { FileTime }
import ./album { Album, File, Picture, Scan, SidecarFile }
import ./camera_names
import ./digest { Digest }
import ./exif { Exif }
import ./goal { Goal }
import ./journal { Journal }
import ./matching
import ./names { DraftPath, SidecarPath }
import ./naming { Naming }
import ./plan { Plan, Request }
import ./problem { Problem, Refused }
import ./sidecar { Sidecar }
import ./stamp
import ./tracing
import ./undated

// The folder of pictures, locked against other runs for as long as this value lives.
pub type Library { folder: io.Folder, locks: List<io.Lock>, entries: List<io.Entry> }

pub fn open_to_read(path: Path) -> Library { open(io.Folder.open_to_read(path), is_shared: true) }
pub fn open_to_edit(path: Path) -> Library { open(io.Folder.open_to_edit(path), is_shared: false) }

// Another run may have been given any of the folders below, so each is locked before it's listed.
// Every run locks from the top down, so no two can be waiting for each other.
fn open(take folder: io.Folder, is_shared: Bool) -> Library {
  var locks: List<io.Lock> = [folder.lock(shared: is_shared)], locked = Set<(Int, Int)>()
  entries = folder.walk("", below => {
    if names.is_ignored(below) { return false }

    // A folder that's mounted in two places would wait for its own lock.
    stat = folder.stat(below) else fail folder.error(below, :missing)
    if locked.add((stat.device, stat.inode)) {
      locks.push(folder.subfolder(below).lock(shared: is_shared))
    }

    true
  })

  Library { folder, locks, entries }
}

// It goes by way of a draft, as a sidecar does, so that there's only one kind of leftover.
fn Library.save_journal(self, journal: Journal) {
  if journal.is_empty() { return @folder.remove(names.journal) }

  draft = names.draft_beside(names.journal, 0)
  @folder.stage(names.journal, json.encode(journal), at: draft)
  @folder.rename(draft, names.journal)
}

// How many pictures' drafts share one sync.
const batch_size = 500

pub fn Library.carry_out(self, plan: Plan) {
  // No picture is touched until the journal has its originals.
  claim before Library.meet(_, _) {
    any Library.save_journal(_, saved) returned _ { identical(saved, plan.during) }
  }

  // The journal only says that the work is finished once it's on the disk.
  claim before Library.save_journal(_, saved) {
    identical(saved, plan.during) or Library.sync_pictures returned _
  }

  // Only the plan's pictures are touched.
  claim never uses file_details.set_metadata except [Library.meet]
  claim before Library.meet(_, batch) {
    every goal in batch {
      any planned in plan.goals { identical(goal, planned) }
    }
  }

  @remove_leftover_drafts()

  // An interrupted run's last change to the journal may be visible without being on the disk.
  if not plan.has_work { return @folder.sync() }

  @save_journal(plan.during)
  for batch in plan.goals.chunks(batch_size) { @meet(batch) }
  @sync_pictures(plan.goals)
  @save_journal(plan.after)
}

spec fn is_planned(goals: [Goal], path: Str, modified: FileTime) -> Bool {
  any goal in goals {
    (goal.new_sidecar() is some(new) and new == path and goal.time().file_time() == modified)
      or any file in goal.history.picture.files {
        file.path == path and goal.modified_time(file) == modified
      }
  }
}

fn Library.remove_leftover_drafts(self) {
  for entry in @entries {
    path = DraftPath.of(entry.name) else continue

    // A run may have been stopped before it could put back a sidecar that had just been edited.
    if names.sidecar_of(path) is some(place)
        and not sidecar.is_as_made(@folder.read(path))
        and not @folder.exists(place) {
      @folder.rename_new(path, place)
      fail @folder.error(place, :changed)
    }

    @folder.remove(path)
  }
}

// `replaces` is the sidecar as it was when the draft was made from it, or none for a new one.
data Draft { path: DraftPath, sidecar: SidecarPath, replaces: io.Stat? }

fn Library.meet(self, goals: [Goal]) {
  // Only these pictures' files are given a modification time, and each gets its own picture's.
  claim before file_details.set_metadata(_, path, _, modified, _, _, _) {
    modified is some(time) and is_planned(goals, path, time)
  }

  // None of those files is left out.
  claim if succeeds {
    every goal in goals {
      every file in goal.history.picture.files {
        goal.removes(file.path)
          or Library.set_modified(_, file.path, goal.modified_time(file)) returned _
      }
    }
  }

  claim if succeeds {
    every goal in goals {
      if goal.new_sidecar() is some(path) {
        Library.set_modified(_, path, goal.time().file_time()) returned _
      }
    }
  }

  claim never uses io.Folder.stage except [Library.write_draft, Library.write_new_draft]
  claim never uses io.Folder.rename except [Library.put_in_place, Library.withdraw]

  var drafts = List<Draft>(), unwanted = List<SidecarPath>()
  for goal in goals {
    if goal.new_sidecar() is some(path) { drafts.push(@write_new_draft(goal, path, drafts.size)) }
    for path in goal.gaining_sidecars() { drafts.push(@write_draft(goal, path, none, drafts.size)) }
    for stale in goal.stale_sidecars() {
      if goal.removes(stale.path) {
        unwanted.push(stale.path)
      } else {
        drafts.push(@write_draft(goal, stale.path, stale.contents, drafts.size))
      }
    }
  }

  // Without this, a power cut could leave a sidecar empty.
  @folder.sync_all(drafts.map(draft => "{draft.path}"))
  for draft in drafts { @put_in_place(draft) }
  @remove_sidecars(unwanted)

  for goal in goals {
    if goal.new_sidecar() is some(path) { @set_modified(path, goal.time().file_time()) }
    for file in goal.history.picture.files {
      if not goal.removes(file.path) { @set_modified(file.path, goal.modified_time(file)) }
    }
  }
}

fn Library.write_new_draft(self, goal: Goal, new: SidecarPath, number: Int) -> Draft {
  claim before io.Folder.stage(_, _, staged, _, _, _, _) {
    last Goal.new_text(writer) returned written
      and identical(writer, goal)
      and staged == written.bytes
  }

  text = goal.new_text() catch _ { panic("a new sidecar can be read") }
  path = names.draft_beside(new, number)
  @folder.stage(new, text, at: path, durable: false) catch e { fail @folder.error(new, e.reason) }
  Draft { path, sidecar: new, replaces: none }
}

fn Library.remove_sidecars(self, paths: [SidecarPath]) {
  var drafts = List<DraftPath>()
  for path in paths { drafts.push(@withdraw(path, drafts.size)) }

  // A sidecar may be the last of its picture, and then no later run would know to sync its folder.
  @folder.sync_all(Set.of(paths.map(path => copy names.folder_of(path).trim_suffix("/"))).keys())
  for draft in drafts { @folder.remove(draft, durable: false) }
}

// Turns a sidecar that the tool made into a draft. An editor may save it just after it's checked,
// so it's checked again once it's out of reach.
fn Library.withdraw(self, path: SidecarPath, number: Int) -> DraftPath {
  // A sidecar is only taken away if it was just as the tool made it, both before and after.
  claim before io.Folder.rename(_, from, _, _, _) {
    last io.Folder.read(_, name, _) returned found and name == from and sidecar.is_as_made(found)
  }

  claim if succeeds {
    last io.Folder.read(_, name, _) returned found and name == result and sidecar.is_as_made(found)
  }

  draft = names.draft_of(path, number)
  if not sidecar.is_as_made(@folder.read(path)) { fail @folder.error(path, :changed) }

  @folder.rename(path, draft, durable: false)
  if not sidecar.is_as_made(@folder.read(draft)) {
    @folder.rename_new(draft, path)
    fail @folder.error(path, :changed)
  }

  draft
}

// The sidecar is read again, so that a rating or a caption that was saved since the scan is kept.
fn Library.write_draft(
  self,
  goal: Goal,
  stale: SidecarPath,
  scanned: Sidecar?,
  number: Int,
) -> Draft {
  // The draft holds what the goal made of this very sidecar.
  claim before Goal.rewrite(rewriter, _, source) {
    identical(rewriter, goal)
      and last io.Folder.read(_, name, _) returned found
      and name == stale
      and found == source
  }

  claim before io.Folder.stage(_, replaced, staged, _, _, _, _) {
    replaced == stale and last Goal.rewrite returned rewritten and staged == rewritten.bytes
  }

  replaces = @stat(stale)
  bytes = @folder.read(stale)
  contents = sidecar.read(bytes) catch _ { fail @folder.error(stale, :changed) }
  if contents != scanned { fail @folder.error(stale, :changed) }

  text = goal.rewrite(stale, bytes) catch _ { panic("a sidecar that can be read can be rewritten") }
  path = names.draft_beside(stale, number)
  @folder.stage(stale, text, at: path, durable: false) catch e {
    fail @folder.error(stale, e.reason)  // The draft's name would mean nothing to the user.
  }

  Draft { path, sidecar: stale, replaces }
}

// An editor doesn't take the lock, and may save the sidecar just after it's checked. A rename would
// lose that, so where the disk can, the two files are swapped and the old one is checked again.
fn Library.put_in_place(self, draft: Draft) {
  // A new sidecar replaces nothing.
  claim if draft.replaces is none {
    io.Folder.rename never called and io.Folder.swap never called
  }

  if draft.replaces is none {
    return @folder.rename_new(draft.path, draft.sidecar, durable: false)
  }

  if @stat(draft.sidecar) != draft.replaces { fail @folder.error(draft.sidecar, :changed) }
  if not @folder.swap(draft.path, draft.sidecar, durable: false) {
    return @folder.rename(draft.path, draft.sidecar, durable: false)
  }

  if @stat(draft.path) != draft.replaces {
    _ = @folder.swap(draft.path, draft.sidecar)
    fail @folder.error(draft.sidecar, :changed)
  }

  @folder.remove(draft.path, durable: false)
}

fn Library.set_modified(self, path: Str, modified: FileTime) {
  // The file is last seen with that time, as nearly as a disk can store it.
  claim if succeeds {
    last io.Folder.stat(_, seen) returned some(stat)
      and seen == path
      and (i128(stat.modified.seconds) - modified.seconds).abs() <= 2
  }

  if @stat(path).modified == modified { return }
  file_details.set_metadata(@folder, path, modified: modified)

  // A disk silently keeps the nearest time that it can, which may be centuries off.
  if not stamp.could_be_stored_as(modified, @stat(path).modified) { fail TimeNotStored { path } }
}

pub data TimeNotStored { path: Text }

// This covers the pictures that needed no change too, since a run that was killed may have made it
// and not synced it.
fn Library.sync_pictures(self, goals: [Goal]) {
  var paths = Set<Text>()
  for goal in goals {
    paths.add(names.folder_of(goal.history.picture.name).trim_suffix("/"))
    for file in goal.history.picture.files {
      if file.stat.kind is :file and not goal.removes(file.path) { paths.add(file.path) }
    }

    if goal.new_sidecar() is some(path) { paths.add(path) }
  }

  @folder.sync_all(paths.keys())
}

fn Library.stat(self, path: Str) -> io.Stat {
  @folder.stat(path) else fail @folder.error(path, :missing)
}
