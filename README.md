# shift-photo-times

This Linux program corrects the times of pictures from cameras whose clocks were wrong or drifting. You
give it the true times of a few pictures, and it works out the correction for each camera. It writes each
picture's new capture time in its XMP sidecar, the small text file that photo editors keep beside an image,
and gives all of the picture's files that modification time. It never changes an image's bytes.

It keeps a journal and always starts from the original times. So you can repeat, replace, resume or undo a
correction without shifting anything twice, within the [limits](#limits-and-known-faults) at the end.

## Try it
Build the program from the top of this project.

```sh
stet build -o out/shift-photo-times
```

Make a folder of pretend pictures, called `trip`, and list its cameras with `status`.

```console
$ sh example/make-trip.sh
$ out/shift-photo-times status trip
Canon EOS R6: 2 pictures, not corrected
  first  2026-07-14T09:00:00  canon/IMG_1
  last   2026-07-15T23:30:00  canon/IMG_2
X-T5: 3 pictures, not corrected
  first  2026-07-14T12:00:00  fuji/DSCF1
  last   2026-07-16T12:00:20  fuji/DSCF3
Pixel 8: 1 picture, not corrected
  first  2026-07-14T10:03:07.450+02:00  phone/PXL_1
  last   2026-07-14T10:03:07.450+02:00  phone/PXL_1
```

The Canon's clock was an hour slow. Give `apply` the path of one of its pictures inside the folder, and that
picture's true time with its offset from UTC. With `--dry-run`, it shows each change and makes none.

```console
$ out/shift-photo-times apply trip --dry-run canon/IMG_1.CR3=2026-07-14T10:00+02:00
2026-07-14T09:00:00 -> 2026-07-14T10:00:00+02:00  canon/IMG_1
2026-07-15T23:30:00 -> 2026-07-16T00:30:00+02:00  canon/IMG_2
Canon EOS R6: would change 2 of 2 pictures, shift +1:00:00
$ out/shift-photo-times apply trip canon/IMG_1.CR3=2026-07-14T10:00+02:00
Canon EOS R6: changed 2 of 2 pictures, shift +1:00:00
```

The X-T5's clock gained ten seconds a day. Two or more true times correct such drift, and are best taken
from the two ends of the trip.

```console
$ out/shift-photo-times apply trip fuji/DSCF1=2026-07-14T12:00+02:00 fuji/DSCF3=2026-07-16T12:00+02:00
X-T5: changed 3 of 3 pictures, shift -0:00:20 to +0:00:00
```

If you shot the same scene with a clock that was right, such as your phone's, name that picture in place of
a time. This replaces the Canon's first correction, and the X-T5 keeps its own.

```console
$ out/shift-photo-times apply trip canon/IMG_1.CR3=phone/PXL_1.JPG
Canon EOS R6: changed 2 of 2 pictures, shift +1:03:07.450
```

`undo` restores the original times of the cameras that you name, or of all of them.

```console
$ out/shift-photo-times undo trip "Canon EOS R6"
Canon EOS R6: changed 2 of 2 pictures, back to the original times
$ out/shift-photo-times undo trip
X-T5: changed 3 of 3 pictures, back to the original times
```

## Everyday use
A command covers the folder that you give it and the folders below. Give every command the same folder,
since the journal is kept at its top, in `.shift-photo-times.json`. If a command is interrupted, `resume trip`
finishes it. If you add pictures later, apply the correction again.

**Pictures.** A picture is the files in one folder that share a name, such as IMG_1.CR3, IMG_1.JPG, and
IMG_1.xmp or IMG_1.CR3.xmp. A picture straight from the card goes by the time in its images' Exif data.
`apply` gives it a sidecar, which undo removes unless you've edited it.

**Cameras.** Pictures of one make and model are one camera, unless they give two serial numbers. `undo` takes
a camera's name as `status` shows it, and you can leave out the number if the model has only one.

**Pairs.** PICTURE=OTHER is called a pair, and you can mix pairs with typed times. PICTURE gets the time that
OTHER has once the command is done, which needs an offset from UTC. Naming OTHER doesn't change it, and
correcting or undoing it later doesn't change PICTURE.

**Moving and editing.** A corrected sidecar carries a note of its original time, and the journal has a digest,
or fingerprint, of each image. So you can rename, move or copy pictures within the folder. If you delete a
sidecar, or move a JPEG away from it, apply again to give that image a new one. If you've changed a
corrected time by hand, correcting or undoing it is refused unless you pass `--discard-edits`. It's also
refused while an image is beside another shot's sidecar, as after renumbering, so rename or move one of them.

**Missing images.** If an image is missing when you undo, the journal stays. Put the image back and undo again,
and it gets its modification time back too.

**Exit codes.** The program exits with 1 if it refuses, and has then changed nothing. It exits with 2 for a
wrong command line, and with 3 if a file can't be read or written. If its report can't be printed, it exits
with 101, or 141 for a closed pipe, and has by then made its changes.

[NOTES.md](NOTES.md) has the finer rules.

## What's proved and what's only tested
### Proved for every input
The proofs start from the pictures, cameras and times that the program has found. Finding them, which
includes reading sidecars and your command line, is only tested. So are making digests, and comparing
times and cameras' names.

- The times worked out for a camera never reverse two of its pictures, and a picture whose time you gave gets
  that time. Your times are refused as out of order just when they disagree with the camera about which came first.
- One true time shifts all of a camera's pictures alike. With more, drift is limited. If the known shifts are
  from 10 to 12 minutes, every shift is from 8 to 14, which is that range again on each side.
- Each picture is planned to get the time that was worked out for it from its own camera's true times. That's
  only tested for one that changed cameras while a command was unfinished.
- A correction starts from the time in the sidecar's note, or else from the picture's record in the journal,
  and only otherwise from the time that it shows. An image with no dated sidecar starts from the time
  that was read from it.
- A picture that still has the path, camera and note that a correction left it with always gets a record.
- A picture with a dated sidecar never gets another named camera's record, unless one name only lacks parts of
  the other, or only its Exif data differs. With a note, it only gets a record with the same original time.
  Without one, it has to share two of its file name, a time and an unchanged image with the record.
- In an earlier release's record, an image's size stands in for its contents. Two pictures only share such a
  record if one of them has more in common with it than a time and one size.
- The program only writes, replaces or removes its own drafts, its journal and files whose names end in .xmp.
  Putting a new sidecar in place can't replace a file. `status`, a dry run and a refusal change no file.
- Only the files of the pictures being corrected or undone are given a modification time, and that step sets no
  permissions, owner or access time. Corrected files get the corrected capture time. Undone ones get the times in
  their record, which a later correction keeps. A batch of pictures that succeeds leaves out none that it keeps.
- No picture is touched until the step that saves its record has succeeded, and the journal isn't marked as
  finished until the step that syncs the pictures has.
- Whatever bytes an image in memory holds, reading its Exif data ends and doesn't crash.

### Checked on every run
It's proved that these checks are never skipped, though they can't catch what the program fails to find.
- No picture is corrected or undone once it's found to have another shot's image, or corrected once it's found
  to have two cameras' images.
- The two pictures of each pair are planned to end with the same moment.
- Each new or rewritten sidecar reads back with the planned time, or with none if undo takes out a time that it
  gained. Only that text is written, and a dated sidecar only counts as needing no rewrite if it shows that time.
- A sidecar that undo removes is still as the program made it, both before and after it's taken from its place.
- The disk stored each modification time to within two seconds.

The program also checks that a sidecar hasn't changed before replacing it. That check is only tested.

### Only tested
Everything else is only tested, including these things.
- After a kill, a power cut or a disk error at any step, every file is whole, and resuming, repeating or undoing
  gives the exact result. That's simulated, and also tried with real kills on 5,000 pictures.
- A moved, copied or edited picture finds the right record, with the right times in it. So repeating a correction
  changes nothing, and undo restores every byte and modification time. That's compared with plain models.
- Every batch is run, each sidecar's new text takes its place, and the rest of the sidecar stays as it was.
- Drift is spread evenly, a pair copies the right time, and the other refusals and warnings come when they should.
- Exports, renumbered images, hard links, serial numbers and nested folders are treated as described.
- Two commands at once take turns, and what an editor saves during a run is kept.

The tests' images and sidecars are made by hand. No real camera's file or photo editor has been tried, and nor
has a real FAT or NFS disk.

## Limits and known faults
A dry run shows the capture times that would change, so look at one if any of these may apply.

### Files and disks
- Exif data is read from JPEG, TIFF, CR2, NEF, ARW, DNG, ORF, RW2, PEF, RAF and CR3 files. It isn't read from
  others, such as HEIC, PNG and videos, so those need a dated sidecar.
- Safety in a power cut needs a journaling file system, which FAT and exFAT aren't.
- A hard link from outside the folder, as in a backup made by `cp -al`, gets the corrected modification time too.
- Correcting 100,000 pictures with tiny images took 20 to 40 s and about 1 GB. JPEGs that are moved off count as
  more pictures, and real images add the time to read their Exif data and up to 48 KiB more. Among that many
  pictures each pair adds about 4 ms, and 10,000 pairs took about 50 s.
- It's much slower if thousands of pictures share one second, have no images that tell them apart, and were all
  renamed or copied since the last `apply`. That took about 15 s for 4,000, and grows with the square of their number.

### Cameras and times
- Two bodies of one model are one camera unless both give a serial number, so the difference between their
  clocks is taken for drift.
- darktable's sidecar for a second version, such as IMG_1_01.CR2.xmp, counts as a picture of its own. If it names
  no camera, it isn't corrected along with IMG_1.
- A sidecar's time outranks the Exif data. So a sidecar with a wrong date or offset can put its picture out of
  order, and so can one in a burst that lacks the fraction of a second.
- A date with no time of day, as photoshop:DateCreated may hold, isn't corrected.
- `status` can swap a camera's first and last pictures if only some of its times have an offset.

### Sidecars
- If a sidecar's DateTimeOriginal is an empty element, or has its time in CDATA or rdf:value, it's ignored, and a
  correction adds a second DateTimeOriginal. Undo takes that out.
- A sidecar with no XML in it, such as one of all zero bytes, isn't refused. It has XML added after what it held.
- If an editor strips the time from a corrected sidecar and keeps its modification time, `apply` can skip it. A
  sidecar with no time can also be rewritten though a dry run showed no change.

### Pairs
- OTHER's path can't hold a colon or an `=`.
- If OTHER's sidecar is a symbolic link, it's ignored, and the pair copies the Exif time.
- If OTHER's images give two offsets, the first counts. They never fill in an offset that its sidecar lacks.
- Later commands take OTHER for an export of PICTURE if either names no camera, and OTHER has no dated sidecar and
  a file name that begins with PICTURE's. Rename it to avoid that.

### Exports
An image that you export from a corrected picture already has the corrected time in its Exif data. It's left alone,
with a warning, if it has no dated sidecar, its file name begins with that picture's, they don't name different
cameras, and it shows a second that the picture was given, other than its original one.
- Other exports count as new shots, and `apply` shifts them again. That includes one whose picture has since been
  undone, or renamed and then recorded afresh.
- A new DSC_10 that was shot in the very second that DSC_1 was given is taken for its export. Undo and apply again
  to correct both.

### If an editor drops the note
The picture is then known by an unchanged image, together with a time that it was given.
- If every image has changed, only the file name and the time are left. The picture counts as new if it was renamed
  too, or if a copy of it has an unchanged image, and repeating the correction shifts it twice. A new picture with
  the file name and the second of one that has gone can be taken for it, and get its times.
- .AVI and .MTS videos have no digest, so one that's renamed with such a sidecar is shifted twice.
- A digest covers an image's size, and 16 KiB each from its start, middle and end. Images that differ only
  elsewhere count as the same.
- Empty JPEGs are all alike. So a new picture that has one can be taken for a copy of another, and get its times.
- An earlier release's journal has no digests, and goes by sizes until an `apply` next covers the picture. Till then
  a copy can be shifted twice, and a new picture can be taken for a deleted one.
- The picture counts as new if it was corrected from a folder above, or from one that it has since left.

### Images beside another shot's sidecar
In these cases the mistake isn't noticed, and the image gets that sidecar's times.
- One camera's images were renumbered before their first correction, or among shots of one time.
- The image is a new or edited one from the same camera, and either it has no Exif time, or the picture's original
  time came from a sidecar. Without the journal, every renumbered image counts as new.
- The sidecar has lost its note, and was itself renamed onto an image whose own sidecar has gone. A renamed picture
  with no note, which shows a time that its image never had, counts as new.

### Undo
- Undo waits only for images. Any other file that's away during the undo, such as a voice memo or an .AVI or .MTS
  video, keeps its corrected modification time.
- If a corrected picture is renamed and then copied, and its preview is away during the undo, that preview can keep
  its corrected modification time for good.
- A copy of a JPEG that was parted from its raw file may not get the original modification time from undo.
- A sidecar that's left with no image may not get its modification time back if it's renamed or copied, or if its
  image gets another sidecar from an editor.
- The journal stays for images that you've deleted. It's safe to delete it once all cameras are undone and nothing
  that was missing will come back. If you delete it sooner, the original modification times are lost, and a picture
  that has lost its note can be shifted twice.
- If an editor has saved the corrected time into an image's Exif data, undoing and applying again shifts it twice.
- After a shift of zero, if you move an image away and an editor gives it a sidecar, undo can take the capture time
  out of that sidecar.
- If an editor drops the note and resets only DateTimeOriginal, undo leaves the corrected time in xmp:CreateDate.
- If an editor drops the note from a sidecar that the program made, undo can warn of modification times that it
  did restore.

### A folder inside another
- A command uses only the journal of the folder that you give it, and only the journal has the original modification
  times. So if you correct `trip/card` and then undo `trip`, only the sidecars are restored. Undo warns of that for
  each camera, and still exits with 0. `undo trip/card` then gives the times back.
- `apply` is refused while a folder below has a journal with a correction or unfinished work, or a damaged one. So is
  `undo`, if the folder that you give has a journal too. Undo there first, or apply there.
- A journal in a folder above isn't noticed, so a new one takes the corrected modification times for the originals.
  Undo the inner folder and then the outer.
- No command looks in other folders' journals for an image that has left them. So an image that's outside the inner
  folder for that folder's undo, and returns later, can keep a corrected modification time.
