// All of the program's access to files.
import io
import ./album { Album, File, SidecarFile }
import ./names { SidecarPath }
import ./problem { Problem }
import ./sidecar

// The folder of pictures, locked against other runs for as long as this value lives.
pub type Library { folder: io.Folder, lock: io.Lock }

pub fn open_to_read(path: Path) -> Library {
  folder = io.Folder.open_to_read(path)
  lock = folder.lock(shared: true)
  Library { folder, lock }
}

pub fn Library.scan(self) -> Album {
  var files = List<File>(), sidecars = List<SidecarFile>(), problems = List<Problem>()
  for entry in @folder.walk("", below => not names.is_ignored(below)) {
    if entry.stat.kind is :folder or names.is_ignored(entry.name) { continue }
    files.push(File { path: entry.name, stat: entry.stat })
    if entry.stat.kind is not :file { continue }

    path = SidecarPath.of(entry.name) else continue
    bytes = @folder.read(path)
    contents = sidecar.read(bytes) catch damage {
      problems.push(:damaged_sidecar(path, damage))
      continue
    }

    sidecars.push(SidecarFile { path, contents: contents else continue })
  }

  var found = album.gather(files, sidecars)
  found.problems.append(problems)
  found
}
