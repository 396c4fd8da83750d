// The rules for which camera a picture is from. naming.stet only spells a name from its parts.
//
// A picture has three names for its camera, which are usually the same.
// - `Picture.stated_camera` is what its files say today. It's for finding the picture's record.
// - `own_camera` is that, or the recorded name if an editor has dropped some or all of it. It's
//   what the journal keeps, to know the picture by next time.
// - `listed_camera()` is that, with any serial number that it gets from other pictures. Commands
//   show, correct and undo pictures by this one.
// A History has the last two as they are now, and a Record has them as they were saved.
import ./album { Picture }
import ./exif { Exif }
import ./goal { Goal }
import ./history { History, starts_alike }
import ./journal { Record }
import ./names
import ./naming { Naming }

const unnamed = "unnamed camera in ./"

// Some editors leave the camera out. Each card is usually copied to a folder of its own.
pub fn stated_name(named: Naming, picture: Str) -> Text {
  named.name() else "{unnamed}{names.folder_of(picture)}"
}

// A picture's images add what its sidecars leave out, unless any of them disagree.
pub fn fill_in(edit picture: Picture, images: [Exif]) {
  picture.naming = naming.combine([picture.naming] + images.map(image => image.camera)) else return
  picture.stated_camera = stated_name(picture.naming, picture.name)
}

// What a release that read no Exif data called the picture's camera.
pub fn name_without_exif(picture: Picture) -> Text? {
  stated_name(try naming.combine(picture.sidecars.map(each => each.contents.camera)), picture.name)
}

// The next four ask whether something could be from a recorded camera, but for parts that either
// name lacks. They differ in what there is to go by, so choose by what you have.

// For a picture that hasn't been traced. It has a stated name, and the parts of that name.
pub fn picture_fits(picture: Picture, recorded: Str) -> Bool {
  name_fits(picture.stated_camera, recorded) or parts_fit(picture.naming, recorded)
}

// For one that has, and may have got a lost name back from its record.
pub fn history_fits(history: History, recorded: Str) -> Bool {
  name_fits(history.listed_camera(), recorded) or parts_fit(history.picture.naming, recorded)
}

// For an image that's in no picture. It only has the parts.
pub fn image_fits(image: Exif, recorded: Str) -> Bool { parts_fit(image.camera, recorded) }

// For another record. It only has a name.
pub fn record_fits(record: Record, recorded: Str) -> Bool { name_fits(record.own_camera, recorded) }

// An unnamed camera goes by its folder, which changes when its pictures are moved.
fn name_fits(name: Str, recorded: Str) -> Bool {
  name.starts_with(unnamed)
    or recorded.starts_with(unnamed)
    or is_name_for(name, recorded)
    or is_name_for(recorded, name)
}

fn parts_fit(named: Naming, recorded: Str) -> Bool {
  recorded.starts_with(unnamed) or named.is_part_of(recorded) or named.covers(recorded)
}

// An editor may leave out the serial number.
fn is_name_for(name: Str, camera: Str) -> Bool { camera == name or camera.starts_with("{name} #") }

// Whether only a picture's images can be naming some other camera. That's a second chance for one
// that doesn't fit, since Exif data may give a dropped name in other words.
pub fn sidecars_allow(picture: Picture, recorded: Str) -> Bool {
  picture.sidecars.all(each => each.contents.camera.is_part_of(recorded))
}

// A corrected picture stays with its recorded camera, unless it has gained a part of a name.
pub fn keep_recorded(edit history: History) {
  claim starts_alike(history, old history)

  recorded = history.record?.own_camera else return
  has_lost_name = history.own_camera != recorded
    and not recorded.starts_with(unnamed)
    and not history.picture.naming.covers(recorded)
  if has_lost_name { history.own_camera = recorded }
  if history.own_camera == recorded { history.counted_as = history.record?.counted_as }
}

// A record takes its picture's new name, and so leaves any camera that it was counted as.
pub fn update_record(edit record: Record, history: History) {
  if record.own_camera == history.own_camera { return }
  (record.own_camera, record.counted_as) = (history.own_camera, none)
}

// Pictures of one make and model are one camera, unless they give two serial numbers.
pub fn share_number(edit history: History, numbered: NumberedNames) {
  claim starts_alike(history, old history)

  camera = numbered.get(history.listed_camera()) else return

  // It may be counted as another already, if a model has a # of its own.
  if replace(edit history.counted_as, camera) is some(model) { history.own_camera = model }
}

// The name of the only numbered camera of a make and model, by its name without the number.
pub type NumberedNames = Map<Text, Text>

pub fn numbered_names(histories: [History]) -> NumberedNames {
  var numbered = Map<Text, Set<Text>>()
  for each in histories {
    model = name_without_number(each) else continue
    numbered.get_or_insert(model, Set()).add(each.listed_camera())
  }

  numbered.retain((_, cameras) => cameras.size == 1)
  Map.of_pairs(numbered.map((model, cameras) => (model, cameras.keys()[0])))
}

// Returns none unless its listed camera has a serial number after a make or a model.
fn name_without_number(history: History) -> Text? {
  camera = history.listed_camera()
  if camera.starts_with(unnamed) { return none }

  // A model may have a # of its own.
  body = history.picture.naming.body()
  model = if is_name_for(body, camera) { body[..] } else { camera.cut_text(" #").0 }
  if model == camera { none } else { model }
}

// A camera may be typed, or be in the journal, with its serial number or without.
pub fn with_both_spellings(typed: [Text], numbered: NumberedNames) -> Set<Text> {
  var spellings = Set.of(typed)
  for model, camera in numbered {
    if spellings.has(model) or spellings.has(camera) { spellings.extend([model, camera]) }
  }

  spellings
}

// Whether the name in one file means one of `cameras`. `listed` has all the cameras that there are.
// The serial number may be only in that file, or only in the others.
pub fn means_any(name: Str, cameras: Set<Str>, listed: Set<Str>, numbered: NumberedNames) -> Bool {
  cameras.has(numbered.get(name) else name)
    or (not listed.has(name) and cameras.any(camera => is_name_for(camera, name)))
}

// How many uncorrected pictures may be from a camera that's being corrected, but have no number to
// say so, by their make and model.
pub fn count_unnumbered(histories: [History], correcting: [Goal]) -> Map<Text, Int> {
  models = Set.of(correcting.filter_map(goal => name_without_number(goal.history)))
  cameras = Set.of(correcting.map(goal => goal.history.listed_camera()))
  var counts = Map<Text, Int>()
  for each in histories {
    camera = each.listed_camera()
    if models.has(camera) and not cameras.has(camera) and not each.counts_as_corrected() {
      counts.increment(camera)
    }
  }

  counts
}
