// The lines that the commands print.
import ./album { Album, Picture }

pub fn status(album: Album) -> List<Text> {
  var lines = List<Text>()
  for camera, pictures in album.pictures.group_by(picture => picture.camera) {
    in_order = pictures.sorted_by(picture => picture.shown().instant())
    lines.push("{camera}: {pictures.size.with_noun("picture", "pictures")}")
    lines.push("  first  {with_time(in_order[0])}")
    lines.push("  last   {with_time(in_order[in_order.size - 1])}")
  }

  if lines.is_empty() { ["no pictures with a capture time in a sidecar"] } else { lines }
}

fn with_time(picture: Picture) -> Text { "{picture.shown()}  {picture.name}" }

pub fn warnings(album: Album) -> List<Text> {
  album.undated.map(path => "{path}: left alone, since no sidecar gives its capture time")
}
