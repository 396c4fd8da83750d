// The reasons for refusing a command. They're all found before anything is changed.
import ./sidecar { Damaged }

pub type Problem = damaged_sidecar(path: Text, Damaged) | two_cameras(picture: Text)

pub data Refused { problems: List<Problem> }

pub Problem is Shown {
  fn text(self) -> Text {
    match self {
      :damaged_sidecar(path, damage) => "{path}: {damage}"
      :two_cameras(picture) =>
        "{picture}: its sidecars name different cameras. If they're two pictures, rename one"
    }
  }
}
