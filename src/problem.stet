// The reasons for refusing a command. They're all found before anything is changed.
import ./camera { Impossible }
import ./names
import ./sidecar { Damaged }

pub type Problem =
  | damaged_journal(reason: Text)
  | journal_below(folder: Text)
  | damaged_sidecar(path: Text, Damaged)
  | two_cameras(picture: Text)
  | two_times(picture: Text)
  | edited(picture: Text)
  | other_shot(image: Text)
  | unknown_picture(name: Text)
  | no_offset(picture: Text)
  | uncorrected(picture: Text)
  | broken_pair(picture: Text, other: Text)
  | unknown_camera(name: Text)
  | not_a_file(path: Text)
  | name_taken(path: Text)
  | same_file(path: Text, other_path: Text)
  | impossible(camera: Text, Impossible)

pub data Refused { problems: List<Problem> }

pub Problem is Shown {
  fn text(self) -> Text {
    match self {
      :damaged_journal(reason) => "{names.journal} can't be read: {reason}"
      :journal_below(folder) =>
        "{folder}: it has a journal of its own. Run undo there first, or apply there"
      :damaged_sidecar(path, damage) => "{path}: {damage}"
      :two_cameras(picture) =>
        "{picture}: its sidecars name different cameras. If they're two pictures, rename one"
      :two_times(picture) =>
        "{picture}: its sidecars give different times. If they're two pictures, rename one"
      :edited(picture) => "{picture}: its capture time was changed after it was corrected. --discard-edits overwrites that"
      :other_shot(image) =>
        "{image}: it shares its name with another shot's sidecar. Rename or move one of them"
      :unknown_picture(name) => "{name}: no picture with a capture time has this path in the folder"
      :no_offset(picture) =>
        "{picture}: its capture time has no offset from UTC. Correct its camera first"
      :uncorrected(picture) =>
        "{picture}: it isn't corrected, though its camera is. Correct it too, or type its time"
      :broken_pair(picture, other) => "{picture}: it can't take its time from {other}, "
        + "since this command would then change that time"
      :unknown_camera(name) => "{name}: no camera has this name. The status command lists them"
      :not_a_file(path) =>
        "{path}: it's a link or a special file, so it can't get its picture's time"
      :name_taken(path) => "{path}: it's a folder, so its picture can't get a sidecar of that name"
      :same_file(path, other_path) =>
        "{path} and {other_path} are hard links to one file, which can't have two times"
      :impossible(camera, :reverses_order(first, second)) =>
        "{camera}: these times would not keep its shooting order: "
          + "{first.picture} ({first.original}) at {first.truth}, "
          + "and {second.picture} ({second.original}) at {second.truth}"
      :impossible(camera, :mixed_offsets) => "{camera}: its times have several offsets from UTC and some have none, so their order is unknown"
      :impossible(camera, :out_of_range) => "{camera}: a time would be outside the years 0 to 9999"
    }
  }
}
