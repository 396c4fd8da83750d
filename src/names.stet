// What a file's name says about it. Paths are relative to the top folder, as in day1/IMG_1.CR3.

pub type SidecarPath = Text where is_sidecar(it)

pub fn is_sidecar(path: Str) -> Bool { path.last_bytes(4).equals_no_case_ascii(".xmp") }

pub const journal = ".shift-photo-times.json"

// A file's new contents are written to a draft beside it, which then takes its place.
pub type DraftPath = Text where is_draft(it)

const draft_extension = ".shift-photo-times-draft"

pub fn is_draft(path: Str) -> Bool { path.ends_with(draft_extension) }

// It goes by a number, since the sidecar's name may already be as long as a name can be.
pub fn draft_beside(path: Str, number: Int) -> DraftPath {
  "{folder_of(path)}.{number}{draft_extension}"
}

// Linux's limit.
const max_name_size = 255

// The draft for a sidecar that's being removed. It keeps the sidecar's name if there's room.
pub fn draft_of(path: SidecarPath, number: Int) -> DraftPath {
  name = ".{file_name(path)}{draft_extension}"
  if name.size <= max_name_size { folder_of(path) + name } else { draft_beside(path, number) }
}

pub fn sidecar_of(draft: DraftPath) -> SidecarPath? {
  name = try file_name(draft).strip_prefix(".")
  SidecarPath.of(folder_of(draft) + name.trim_suffix(draft_extension))
}

// This list only finds the picture for a name such as IMG_1.CR3.xmp, and the images to read.
// A file such as IMG_1.WAV belongs to IMG_1 whatever its extension.
const image_extensions: Set<Text> = Set.of(
  (
    "3fr ari arw avif bay bmp cr2 cr3 crw dcr dng erf fff gif gpr heic heif hif iiq insp jpe jpeg jpg "
      + "jxl k25 kdc mdc mef mos mov mp4 mpo mrw nef nrw orf ori pef png psd raf raw rw2 rwl sr2 srf "
      + "srw tif tiff webp x3f"
  ).words().map(word => copy word)
)

pub fn is_image(path: Str) -> Bool {
  split_extension(path).1 is some(extension) and image_extensions.has(extension.lower_ascii())
}

// The name that a picture's files share: IMG_1.CR3, IMG_1.xmp and IMG_1.CR3.xmp all give IMG_1.
pub fn picture_of(path: Str) -> Str {
  stem = split_extension(path).0
  if is_image(stem) { split_extension(stem).0 } else { stem }
}

// The name for a new sidecar, which has to be in the same picture as the file.
pub fn sidecar_for(path: Str) -> SidecarPath {
  name = picture_of(path)
  "{if is_image(name) { split_extension(path).0 } else { name }}.xmp"
}

fn split_extension(path: Str) -> (Str, Str?) {
  if file_name(path).has('.') { path.cut_last('.') } else { (path, none) }
}

pub fn file_name(path: Str) -> Str { path.cut_last('/').1 else path }

// Returns the folder with its final slash, or nothing for a file at the top.
pub fn folder_of(path: Str) -> Str { path.trim_suffix(file_name(path)) }

// Hidden files include the ._IMG_1.xmp that a Mac leaves on a card, which isn't a sidecar.
pub fn is_ignored(path: Str) -> Bool { file_name(path).starts_with(".") or path == "lost+found" }

test "a picture's files share its name" {
  suffix = each(".CR3", ".jpg", ".XMP", ".CR3.xmp", ".cr3.pp3", ".WAV", "")
  expect picture_of("trip.2026/IMG_1{suffix}") == "trip.2026/IMG_1"
}

test "other dots are part of the name" {
  expect picture_of("14.07 beach.1.xmp") == "14.07 beach.1"
  expect picture_of("14.07 beach.2.jpg") == "14.07 beach.2"
}

test "a new sidecar is in its image's picture" {
  path = "a.b/IMG_1" + each("", ".2", ".CR3", ".CR3.tif") + ".jpg"
  expect picture_of(sidecar_for(path)) == picture_of(path)
}

expect is_sidecar("a/b.XMP") and not is_sidecar("a.xmp.jpg") and not is_sidecar("xmp")
expect folder_of("a/b/c.xmp") == "a/b/" and folder_of("c.xmp") == ""
expect is_draft(draft_beside("a/b.xmp", 7)) and not is_draft("a/b.CR3") and not is_draft("draft")

expect sidecar_of(draft_of("a/b.xmp", 7)) == "a/b.xmp"
  and sidecar_of(draft_beside("a/b.xmp", 7)) is none

expect draft_of("n".repeat(251) + ".xmp", 7) == draft_beside("b.xmp", 7)
