// What the program remembers about a folder from one run to the next.
import json { Json }
import system { FileTime }
import ./album { Images }
import ./names
import ./stamp { Stamp }

pub data Journal {
  corrections: Map<Text, KnownTimes> = Map(),  // by camera

  // The cameras whose files may not match `corrections` yet. One that has no correction there is
  // being undone.
  unfinished: Set<Text> = Set(),
  pictures: Map<Text, Record> = Map(),  // by name
}

pub Journal is Json { is_saved = true }

// A picture whose true time the photographer gave.
pub data Known { picture: Text, original: Stamp, truth: TrueTime }

pub type KnownTimes = List<Known> where it.size > 0
pub type TrueTime = Stamp where it.offset is not none

// A picture as it was before its first correction.
pub data Record {
  camera: Text,  // as of the last time that the journal was saved
  original: Stamp,
  written: List<Stamp> = [],               // every time that a correction has set out to give it
  files: Map<Text, OriginalFile> = Map(),  // by what follows the picture's name, such as .CR3
}

pub data OriginalFile { modified: FileTime, size: Int }

pub fn Journal.is_empty(self) -> Bool { self == Journal {} }

pub fn Record.times(self) -> List<Stamp> { [@original] + @written }

pub fn Record.has_shown(self, shown: Stamp) -> Bool {
  @times().any(time => time.shows_same_second(shown))
}

pub fn Record.images(self) -> Images {
  images = @files.filter((suffix, _) => names.is_image(suffix))
  Set.of(images.map((suffix, file) => (suffix, file.size)))
}
