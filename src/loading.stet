// Reads a folder's pictures and its journal.
part of library

// What a folder is loaded for. Status changes nothing, so it can skip much of the reading.
pub type Purpose = status | change(read Request)

pub fn Library.load(self, purpose: Purpose) -> (Album, Journal) {
  var (found, saved) = @scan_with_journal(purpose)

  // Digests are only of use to compare with the journal's, or for a correction to record.
  if not saved.is_empty() or purpose is :change(:apply(_)) {
    // A change has to know whose each image is. Status can go by the notes, unless some picture
    // has moved or lost its note, and then any other may be a rival for its record.
    in_doubt = matching.in_doubt(found.pictures, saved.pictures)
    if purpose is :change(_) or not in_doubt.is_empty() { @add_digests(edit found, in_doubt) }

    // Images with no dated sidecar have no note to go by.
    @add_group_digests(edit found)
  }

  var settled = undated.settle(found, saved, is_undo: purpose is :change(:undo(_)))
  if purpose is :change(request) and @minds_journals_below(request, saved) {
    settled.problems.append(@journals_below(settled.pictures))
  }

  (settled, saved)
}

// The order decides which failure is reported, if neither the journal nor some picture can be read.
fn Library.scan_with_journal(self, purpose: Purpose) -> (Scan, Journal) {
  if purpose is :status { return (@scan(reads_all_images: false), @load_journal()) }

  // Any image's Exif data may show that it's another shot's, which stops a change.
  saved = @load_journal()
  (@scan(reads_all_images: true), saved)
}

// A journal below only matters to a command that corrects pictures or restores modification times.
fn Library.minds_journals_below(self, request: Request, saved: Journal) -> Bool {
  match request {
    :apply(_) => true
    :resume => saved.is_restoring_times()
    :undo(_) => @has_journal()
  }
}

// Without `reads_all_images`, it only reads those that may give a picture its time or its camera.
fn Library.scan(self, reads_all_images: Bool) -> Scan {
  var files = List<File>(), sidecars = List<SidecarFile>(), problems = List<Problem>()
  var undated_cameras = Map<Text, Naming>()
  for entry in @entries {
    if entry.stat.kind is :folder or names.is_ignored(entry.name) { continue }
    files.push(File { path: entry.name, stat: entry.stat })
    if entry.stat.kind is not :file { continue }

    path = SidecarPath.of(entry.name) else continue
    bytes = @folder.read(path)
    {
      if sidecar.read(bytes) is some(contents) {
        sidecars.push(SidecarFile { path, contents })
      } else {
        undated_cameras[path] = sidecar.camera_in(bytes)
      }
    } catch damage {
      problems.push(:damaged_sidecar(path, damage))
    }
  }

  var found = album.gather(files, sidecars, undated_cameras)
  found.problems.append(problems)
  for edit picture in found.pictures {
    if picture.naming.is_complete() and not reads_all_images { continue }
    picture.exif = Frozen.of(@exif_by_path(picture.files))
    camera_names.fill_in(edit picture, picture.exif.values())
  }

  for edit group in found.groups { group.exif = @exif_by_path(group.files) }

  found.folders =
    Set.of(@entries.filter(entry => entry.stat.kind is :folder).map(entry => entry.name))
  found
}

fn Library.exif_by_path(self, files: [File]) -> Map<Text, Exif> {
  Map.of_pairs(files.filter_map(file => (file.path, try @exif_of(file))))
}

fn Library.exif_of(self, file: File) -> Exif? {
  if not file.is_image() { return none }
  image = @folder.open(file.path) catch io.Error { reason: :denied, .. } { return none }
  exif.read(image.size(), (start, size) => image.read_exact(start, size))
}

// A picture that's in doubt could be shifted twice without its digests. The others can do without.
fn Library.add_digests(self, edit found: Scan, in_doubt: Set<Text>) {
  for edit picture in found.pictures {
    @digest_images(edit picture.files, in_doubt.has(picture.name))
  }
}

fn Library.add_group_digests(self, edit found: Scan) {
  for edit group in found.groups {
    if not group.exif.is_empty() { @digest_images(edit group.files, needs_digests: false) }
  }
}

fn Library.digest_images(self, edit files: [File], needs_digests: Bool) {
  for edit file in files {
    if not file.is_image() { continue }
    file.digest = @digest_of(file.path) catch e {
      if needs_digests or e.reason is not :denied { fail e }
      continue
    }
  }
}

fn Library.digest_of(self, path: Str) -> Digest {
  image = @folder.open(path)
  digest.of(image.size(), (start, size) => {
    image.read_exact(start, size) else fail image.error(:changed)
  })
}

fn Library.has_journal(self) -> Bool { @entries.any(entry => entry.name == names.journal) }

fn Library.load_journal(self) -> Journal {
  bytes = @folder.read(names.journal) catch io.Error { reason: :missing, .. } { return Journal {} }
  json.decode_saved<Journal>(bytes) catch e { fail Refused { problems: [:damaged_journal("{e}")] } }
}

// Finds the folders below whose journals may be all that knows of a picture's correction, or may
// have taken this folder's corrected times for the original ones.
fn Library.journals_below(self, pictures: [Picture]) -> List<Problem> {
  @entries.filter_map(entry => {
    (folder, name) = entry.name.cut_last('/')
    if name != names.journal { return none }

    obstacle = Problem.journal_below(folder)
    if entry.stat.kind is not :file { return obstacle }
    bytes = @folder.read(entry.name)
    below = json.decode_saved<Journal>(bytes) catch _ { return obstacle }
    if tracing.is_in_force(below, folder, pictures) { obstacle } else { none }
  })
}
