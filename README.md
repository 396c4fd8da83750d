# shift-photo-times

Corrects the times of pictures from cameras whose clocks were wrong or drifting. You give the true
times of a few pictures. It works out each camera's correction, rewrites the capture time in each
XMP sidecar, and gives the picture's raw file, preview and sidecar that modification time. A picture
straight from the card goes by its Exif data, and gets a sidecar. The tool starts from the original
times, so no shift is applied twice, within the limits below. It runs on Linux.

Build it with `stet release -o out/shift-photo-times`.

## Using it
List the cameras in a folder and the folders below it:

    shift-photo-times status trip

Give true times as PICTURE=TIME, with the picture's path inside the folder and the time's offset
from UTC. One picture shifts all of its camera's pictures alike. Two or more correct drift as well,
and are best taken from the two ends of the trip. `--dry-run` shows each change and makes none.

    shift-photo-times apply trip --dry-run canon/IMG_1.CR3=2026-07-14T10:00:00+02:00
    shift-photo-times apply trip canon/IMG_1.CR3=2026-07-14T10:00:00+02:00 \
      fuji/DSCF1.JPG=2026-07-14T12:00:00+02:00 fuji/DSCF3.JPG=2026-07-16T12:00:00+02:00

If you shot the same scene with a clock that's right, such as your phone's, name that picture in place
of a time, as PICTURE=OTHER:

    shift-photo-times apply trip canon/IMG_1.CR3=phone/PXL_1.jpg

To replace a camera's correction, or to extend it to pictures that you've added, apply again. Other
cameras keep theirs. To finish an interrupted command, or to restore one camera's or all original times:

    shift-photo-times resume trip
    shift-photo-times undo trip "Canon EOS R6"
    shift-photo-times undo trip

A picture is the files in one folder that share a name, such as IMG_1.CR3, IMG_1.JPG, and IMG_1.xmp
or IMG_1.CR3.xmp. The journal is `.shift-photo-times.json`, at the top of the folder. A corrected
sidecar also carries a note of its original time, so you can rename, move or copy pictures, whether
or not they name a camera. If you've changed a corrected time by hand, the command is refused unless
you pass `--discard-edits`. If an editor drops a corrected picture's make, model or serial number, or
all three, it stays with that camera until it's undone.

Pictures of one make and model are one camera, which is shown with any serial number that they give.
`undo` takes its name with or without that. If they give two numbers, each is a camera, and so are the
pictures with none. Correcting a numbered one then warns of those that it leaves uncorrected.

If an image is missing from its picture when you undo, the journal stays. Put the image back and undo
again, and it gets its modification time back too. Undo waits only for images, so any other file that's
away from its picture, such as a voice memo, keeps its corrected time. The journal also stays for images
that you've deleted. It's safe to delete it once `undo` of all cameras has finished, and nothing that
was missing then will come back. If you delete it sooner, the original modification times are lost, and
a picture whose note an editor has dropped can be shifted twice.

A command uses only the journal of the folder that you give, and only the journal has the original
modification times. So if you correct `trip/card` and then undo `trip`, the sidecars are restored
but those times aren't. Undo says so on standard error, in a line for each camera, and still exits
with 0. `undo trip/card` then gives the times back.

`apply` is refused while a folder below has a journal with a correction or unfinished work, or a
damaged one. So is `undo`, if the folder that you give has a journal too. Undo there first, or apply
there. A journal that stays only for files that have left is no obstacle. A journal in a folder above
isn't noticed, so the new one would take the corrected modification times for the original ones, and
you'd have to undo the inner folder and then the outer. Keep its images in the inner folder until then.
One that's outside it for that undo, and returns later, can be left with a corrected modification time.

It exits with 1 if it refuses, and has then changed nothing, with 2 for a wrong command line, and
with 3 if a file can't be read or written. If its report can't be printed, it exits with 101, or 141
for a closed pipe, and has by then made its changes.

Correcting 100,000 pictures with tiny images took 20 to 40 s, and no command on them took more than
about 1 GB. JPEGs that are moved off count as more pictures. Real images add the time to
read the Exif data and up to 48 KiB more of each. It's much slower if thousands of pictures share
one second, have no images that tell them apart, and were all renamed or copied since the last
`apply`. That took about 15 s for 4,000, and grows with the square of their number.

### Pairs of pictures
PICTURE=OTHER says that the two were shot at the same moment. PICTURE's true time is OTHER's capture
time, with its fraction and its offset, and counts just as a typed one does. You can mix the two forms.
OTHER is named as PICTURE is, but its path can't hold a colon or an `=`. Naming it doesn't change it.

If OTHER has been corrected, or the same command corrects it, its corrected time counts. The time is
copied, so correcting or undoing OTHER's camera later leaves PICTURE as it is. A pair is refused if
OTHER's time has no offset from UTC, if its sidecars show different seconds or offsets, or if pairs go round
in a circle and would change a time that they copy, as `A=B B=A` or two shots from one camera can.
It's also refused if its time would come from a correction that the command replaces, as with
`IMG_1=IMG_1`, or if OTHER would be left uncorrected though its camera has corrected pictures. An OTHER
that you've changed by hand since its correction gives the time that it shows.
Among 100,000 pictures each pair adds about 4 ms, and a command with 10,000 of them took about 50 s.

If either picture names no camera, and OTHER has no dated sidecar and a file name that begins with
PICTURE's, later commands take OTHER for an export of PICTURE (see below). Rename it to avoid that.

### Pictures straight from the card
If no sidecar gives a picture's capture time, it's the DateTimeOriginal in its images' Exif data, with
any fraction and offset. Their Make, Model and BodySerialNumber name the camera, or fill in what the
sidecars' name lacks. The formats that are read are JPEG, TIFF, the raw files built on TIFF (CR2, NEF,
ARW, DNG, ORF, RW2 and PEF), RAF and CR3. Others, such as HEIC, PNG and videos, aren't. A picture with
no dated sidecar is left alone, with a warning, if its images give no time, or disagree on the second
or the camera.

`apply` gives a picture with no sidecar a new one, such as DSC_1.xmp. Undo removes it, wherever it is in
the folder and even without the journal, unless a byte of it has changed. Then it stays, with the
original time. If a picture's sidecars all lack a time, each gains one, which undo takes out again.

You can delete a sidecar, or move the JPEGs into their own folder. An unchanged image that's parted from
its sidecar is a picture with its Exif time, so apply again to give it a sidecar. Either way, undo gives
it the modification time that it had before any correction. A sidecar that's left with no image has only
its name and its note to be known by. If it's renamed or copied, or its image gets a sidecar from an
editor, it may not get its own modification time back.

An export already has the corrected time in its Exif data. An image with no dated sidecar is taken for
one, and left alone with a warning, if its file name begins with a recorded picture's and it shows a
second that that picture was given, other than its original one, unless they name different cameras.
- Other exports count as new shots, and `apply` shifts them again. That includes one with another name
  or a dated sidecar, and one whose picture has since been undone, or renamed and then recorded afresh.
- A new DSC_10 that was shot in the very second that DSC_1 was given is taken for its export. Undo and
  apply again to correct both.

### Two shots with one name
A picture can't be corrected, undone or used as OTHER while it has another shot's image, as it does if
you renumber images without their sidecars. Rename or move the image or the sidecar. An image that's new
or changed since the picture's correction is another shot's if either holds:
- It's an unchanged image of a picture with a different original time.
- The picture's original came from Exif data, and the image's shows a second that the picture never had.

In any picture with a dated sidecar, so is an image that shows such a second and disagrees with another
of its files on the camera. That stops a pair and the correction of either camera, but not an undo.

These aren't noticed, and the image gets the picture's times:
- One camera's images that were renumbered before their first correction, or among shots of one time.
- A new or edited image of the same camera, if the original came from a sidecar or the image has no
  Exif time. Without the journal, every renumbered image counts as new.
- A sidecar that has lost its note and was itself renamed, in some cases.

### If an editor drops the note
The journal keeps a digest of each image. A picture that shows a second that another was given, and
has one of that one's images unchanged, is that picture or its copy, whatever its name and its
modification times. NOTES.md has the other rules. They can be wrong, so look at a dry run in these cases.
- If every image has changed, only the file name and the time are left. Such a picture counts as new
  if it was renamed too, or if a copy of it has an unchanged image, and repeating the correction
  shifts it twice. A new picture with the file name and the second of one that has gone can be taken
  for it, and then gets that one's times.
- A digest covers an image's size, and 16 KiB each from its start, middle and end. Images that differ
  only elsewhere count as the same.
- An earlier release's journal has no digests, and goes by sizes until an `apply` next covers the
  picture. Till then a copy can be shifted twice, and a new picture taken for a deleted one.
- A picture counts as new if it was corrected from a folder above, or from one that it has since left.
  So give every command the same folder.

### Other known faults
REVIEWS.md has an example of each.
- **Pairs.** OTHER's sidecar is ignored if it's a symbolic link. If its images give two offsets, the first
  counts, and they never fill in one that its sidecar lacks.
- **Cameras.** Two bodies of one model are one camera unless both give a serial number. darktable's
  IMG_1_01.CR2.xmp is a picture of its own, which is left behind if it names no camera.
- **Times.** A sidecar outranks Exif data, so one with a wrong date or offset, or with no fraction in a
  burst, can put its picture out of order. A date with no time of day isn't moved. `status` can swap the
  first and last pictures if only some have an offset.
- **Sidecars.** One with an empty DateTimeOriginal element, or with that time in CDATA or rdf:value, gains
  a second. One that isn't XML, such as all zero bytes, has XML added. One that an editor has stripped of
  its time can be skipped, or rewritten though a dry run showed nothing.
- **Undo.** After a shift of zero, it can take the time out of an editor's new sidecar. It can leave a
  corrected xmp:CreateDate, or warn of times that it did restore. If an editor has saved the corrected time
  into an image's Exif data, undoing and applying again shifts it twice.
- **Files.** A new picture can be taken for another's copy if both have an empty JPEG. .AVI and .MTS videos
  aren't followed as images are. A hard link from outside the folder gets the corrected time too.

## What's proved
These rules start from the pictures, cameras and times that the tool has found. Finding them, which
includes reading sidecars and their notes and turning your command line into known times, is only tested.

**The corrected times**
- The times worked out for a camera never reverse two of its pictures, and a picture whose time you
  gave gets that time. A picture that's wrongly counted as another camera's isn't covered.
- Known times are refused as out of order just when they disagree with the camera about which came
  first. The other reasons to refuse are only tested.
- One known time shifts all of a camera's pictures alike. With more, drift is limited: if the known
  shifts are from 10 to 12 minutes, every shift is from 8 to 14, which is that range again on each side.
- Each picture is planned to get the time that was worked out for it, from its own camera's known times.
  That's only tested for one that changed cameras, as by a move, while a command was unfinished.
- A correction starts from the time in the sidecar's note, or else the one in the picture's journal
  record, and only otherwise from the time that it shows. An image with no dated sidecar starts from
  the time that was read from it, whatever the journal says.

**Which journal record a picture gets**

This covers pictures with a dated sidecar. That a moved or edited picture finds its record, and the
right one of several, is only tested. So is following an image that's parted from its sidecar, making
digests, and comparing times and cameras' names.
- A picture that still has the path, camera and note that a correction left it with always gets a record.
- It never gets the record of another named camera, unless one name only lacks parts of the other, or
  only its Exif data differs.
- With a note, it only gets a record with the same original time. Whether the images beside that
  sidecar are still the ones that it was written for is checked as it runs.
- With no note, it has to share two of these with the record: its file name, a time, and an unchanged
  image. So a new picture with its own file name and images never gets another's record.
- In an earlier release's record, an image's size stands in for its contents. Two pictures only share
  such a record if at least one of them has more in common with it than a time and one size.

**Your files**
- The only files that it writes, replaces or removes are its own drafts, its journal and those whose
  names end in .xmp. So an image's bytes never change.
- `status`, a dry run and a refused command change no file.
- The step that puts a new sidecar in place can't replace a file.
- Only the files of the pictures that a command plans to correct or undo are given a modification time.
  That step never sets permissions, an owner or an access time.
- A corrected picture's files, and its new sidecar, get its corrected capture time as their modification
  time. An undone one's get the times in its record, which a later correction keeps. That the record has
  the right times, as for a copy or a renamed file or after another folder's undo, is only tested.
- Pictures are changed in batches, and a batch that succeeds has set the modification time of every file
  that it keeps. That every batch is run, and that each sidecar's new text takes its place, is only tested.
- No picture is touched before the step that saves a record of it has succeeded, and the journal isn't
  marked as finished before the step that syncs the pictures has. What those two steps put on the disk
  is only tested.
- Whatever bytes an image holds, reading its Exif data ends, and doesn't crash. That's proved of an image
  in memory. That a large file is read quickly is only tested.

## What's checked as it runs
- No picture is corrected or undone once it's found to have another shot's image, or corrected once it's
  found to have two cameras'. It's proved that no plan skips those checks. Finding such images, and
  refusing a pair or the other camera for them, is only tested.
- The two pictures of each pair are planned to end with the same moment, or the command is refused. It's
  proved that no plan skips that check. Finding the two pictures, and the time that each will show, is
  only tested, and the check can't catch a mistake there.
- The tool reads each new or rewritten sidecar's text back, and checks that it has the planned time.
  After an undo that's the original second, or no time if it had gained one. It's proved that only that
  checked text is written, and that a dated sidecar only counts as needing no rewrite if it already
  shows that time.
- A sidecar that undo removes still matches the checksum in its note, both before and after it's taken
  from its place. It's proved that taking one away never skips either check.
- A sidecar is only replaced if it hasn't changed since it was read.
- The disk stored each modification time to within two seconds. It's proved that no file of a batch
  escapes that check.

## What's only tested
- After a kill, a power cut or a disk error at any step, every file is whole, and resuming, repeating
  or undoing gives the exact result. That's simulated, and also tried with real kills on 5,000 pictures.
- Repeating a correction changes nothing, and undo restores every byte and modification time, as
  pictures are added, renamed and moved between folders, and editors drop the note, within the limits
  above. That's compared with a plain model, which has drift, several named and unnamed cameras, and
  one whose raw files are all one size.
- A renamed or copied picture keeps its past while one of its images is unchanged, and every command
  treats a corrected picture alike whether or not it has lost its camera's name.
- Reading Exif data, and that a picture gets the same time from it as from a sidecar. The test images
  are built by hand, and no real camera's file has been tried.
- Undo leaves exactly the files that you had as sidecars are made, gain a time, are edited or deleted,
  and as images part from them and return. That's compared with a plain model, and simulated with faults.
- Telling exports from new shots, and keeping an earlier release's corrections under a camera's new name.
- A correction is refused above a folder that has one, and an image that missed an undo gets its time
  back once it returns.
- A pair takes the time that OTHER ends with, also when that command corrects it or finishes interrupted
  work on it. Simple pairs are compared with the plain model, and generated mixes of pairs and typed times
  are read back from the sidecars and repeated. 2,500 pairs are tried with a real kill.
- Drift is spread evenly between the known pictures.
- Undo warns of the pictures whose modification times it can't give back. If you've corrected both a
  folder and one inside it, undoing the inner and then the outer gives everything back, within the limits
  above, and the other order is refused. That's tried on generated histories.
- However corrected images are renumbered, each only gets its own shot's times, within the limits above.
- Every command treats a camera alike whether some or all of its pictures give its serial number.
- A pair doesn't copy an uncorrected time from a corrected camera, or a correction that's being replaced.
- A command that would need a file with hard links to have two times is refused.
- Reading times and sidecars, grouping files into pictures and cameras, and leaving the rest of a
  sidecar as it was. The test sidecars are handwritten, and no photo editor has been tried.
- Two commands at once take turns, even if one's folder is inside the other's, and a rating or a
  capture time that an editor saves during a run is kept.

Safety in a power cut needs a journaling file system, which FAT and exFAT aren't.
