// Pictures of one make and model are one camera, unless they give two serial numbers.
import ./goal { Goal }
import ./history { History }

// The name of the only numbered camera of a make and model, by its name without the number.
pub fn full_names(histories: [History]) -> Map<Text, Text> {
  var numbered = Map<Text, Set<Text>>()
  for each in histories {
    model = each.camera_without_number() else continue
    numbered.get_or_insert(model, Set()).add(each.listed_camera())
  }

  numbered.retain((_, cameras) => cameras.size == 1)
  Map.of_pairs(numbered.map((model, cameras) => (model, cameras.keys()[0])))
}

// How many uncorrected pictures may be from a camera that's being corrected, but have no number to
// say so, by their make and model.
pub fn left_alone(histories: [History], correcting: [Goal]) -> Map<Text, Int> {
  models = Set.of(correcting.filter_map(goal => goal.history.camera_without_number()))
  cameras = Set.of(correcting.map(goal => goal.history.listed_camera()))
  var counts = Map<Text, Int>()
  for each in histories {
    camera = each.listed_camera()
    if models.has(camera) and not cameras.has(camera) and not each.counts_as_corrected() {
      counts.increment(camera)
    }
  }

  counts
}
