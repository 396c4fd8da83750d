// A folder of pictures on a simulated machine, for the tests that run the whole program.
import server/scenarios { write_file }
import ./samples { xmp_of }

// Writes a raw file, a preview and a sidecar in trip/.
pub fn shoot(name: Str, camera: Str, time: Str) {
  write_file("trip/{name}.CR3", "raw {name}")
  write_file("trip/{name}.JPG", "preview {name}")
  write_file("trip/{name}.xmp", xmp_of(camera, time))
}

// The Canon's clock is an hour slow. The Fuji's is right at first, and gains ten seconds a day.
pub fn shoot_trip() {
  shoot("a/IMG_1", "Canon", "2026-07-14T09:00:00")
  shoot("a/IMG_2", "Canon", "2026-07-15T23:30:00")
  shoot("DSCF1", "Fuji", "2026-07-14T12:00:00")
  shoot("DSCF2", "Fuji", "2026-07-15T12:00:10")
  shoot("DSCF3", "Fuji", "2026-07-16T12:00:20")
}

pub fn lines(texts: [Str]) -> Text { texts.map(text => "{text}\n").join("") }

pub fn errors(texts: [Str]) -> Text { texts.map(text => "shift-photo-times: {text}\n").join("") }
