# Notes

## Rules that must always hold
README.md's limits and known faults list where the program falls short of these.

1. No picture is shifted twice. Every correction starts from the original time, so repeating one
   changes nothing, and replacing one is as if the earlier one had never been made. That holds for a
   picture that I move, and for one that I rename or copy within the folder while one of its images is
   unchanged.
2. Whenever a run is interrupted, no sidecar is damaged, and the work can be finished or undone.
3. A corrected picture's raw file, preview and sidecar all end with the same time.
4. The bytes of my images never change, and nothing in a sidecar changes but its capture time and
   the tool's note of the original.
5. One camera's pictures stay in the order I shot them, even if an editor drops the camera's name from
   corrected ones. A correction that would reverse that order is refused, and a refusal changes nothing.
6. Undo leaves me exactly the files that I had before any correction, with their sidecars and their
   modification times. That holds after an interruption, and wherever I move a picture within the folder,
   whether or not it names a camera. If undo has no record of a picture's modification times, it tells
   me. It never removes a sidecar that the tool didn't make, or one that holds an edit of mine.
7. A new picture with its own file name and images never gets another's times, and renumbering corrected
   images never gives one the times of a shot from another moment. The exception is a sidecar that has
   lost its note and is itself renamed onto an image whose own sidecar has gone. That picture shows a time
   that its image never had, which I may have set by hand, so it counts as new.
8. A picture gets the same corrected time whether its original came from a sidecar or from Exif data.
9. No image, however damaged, makes the tool crash or hang.
10. Once `apply` has succeeded, the two pictures of each pair that I gave it show the same moment.
11. Undoing a folder and one inside it never loses my original times. The exception is an image that's
    outside the inner folder for that folder's undo, since no command looks in other folders' journals
    for an image that has left them.

## Other rules

### Folders and files
- Hidden files and folders, links to folders and the top's lost+found are passed over. Any other
  folder that can't be read is a failure.
- A command keeps every folder open to lock it, so it fails before it changes anything if there are
  more folders than the system's hard limit on open files.
- A sidecar that's named after a file of any kind, as MVI_2.AVI.xmp is, belongs to that file's picture,
  unless an image shares its whole name.
- A damaged journal, a damaged sidecar, or a picture whose sidecars name two cameras, makes every
  command refuse. A sidecar has to be UTF-8.
- A camera's correction is refused if one of its pictures has sidecars with different times, has a
  link or a special file among its files, or shares a hard link with a picture of another time.
  So two cameras that share a file have to be corrected in one command, and undone in one.
- A correction is refused if a folder has the name of a new sidecar, and stops if a file takes it.
- On a disk that rounds times, such as FAT or exFAT, a repeated correction sets the same
  modification times again, and counts those pictures as changed.
- On a disk that can't swap two files, such as NFS, an editor's save in the instant before its
  sidecar is replaced can be lost.

### Capture times
- The capture time is the first of exif:DateTimeOriginal, photoshop:DateCreated, xmp:CreateDate and
  exif:DateTimeDigitized that holds a date and a time of day. The others change with it if they show
  the same second. Corrected times are written to the millisecond, in XMP's form.
- If a picture's sidecars show the same second, its time has any fraction or offset that one gives.
- If no sidecar gives a picture's time, it's the DateTimeOriginal in its images' Exif data, with any fraction
  and offset. The picture is left alone, with a warning, if they give none, or disagree on the second or the
  camera.
- An image's format goes by its contents. Its Exif data is damaged if a part that's needed lies outside
  it. A blank or invalid time, fraction or offset only counts as missing.
- A sidecar with no time gains one as long as the picture's other sidecars have only gained theirs.
  Undo takes it out again, but leaves the original in its place if an editor has since added a different one.
- A capture time counts as changed by hand if it shows a second that the picture has never had, or
  if it still has its note and shows the corrected second with another offset. Any other change, such
  as to the fraction, is taken for an editor's rewriting and is overwritten.

### Corrections
- The shooting order is that of the original capture times, not of the file numbers. So a camera
  whose clock was set back during the trip has to be corrected in two folders.
- Drift reaches past the known pictures for as long again as they span, and then the shift stays
  level.
- All of a camera's corrected times get the offset from UTC of its earliest known time. The offsets in
  its original times are ignored, unless they differ. Then all of its times need one, or the correction
  is refused.
- Two known pictures that were shot at different times can't be given the same one, and two with one
  camera time can't be given different ones. Two other pictures a millisecond or so apart may end up
  tied.
- `apply` and `undo` also finish whatever an interrupted command left for other cameras. A picture
  that has changed folders since gets what was left for it, unless its new folder's camera is being
  corrected or undone too. Pictures that have joined an interrupted camera since get its correction,
  even another card's that name no camera and were put in the same folder.

### Pairs
- A pair takes the time that OTHER has once the command is done, to the millisecond. That includes a
  correction or an undo that an interrupted command left for it. The pair is refused if OTHER's sidecars
  would be left with different seconds or different offsets. An OTHER that has been changed by hand since
  its correction gives the time that it shows.
- A pair is refused if OTHER would be left uncorrected though its camera has corrected pictures, even if
  they've all lost their sidecars. OTHER also counts as uncorrected if its sidecar is back to the original
  time. That refusal comes before the one for no offset.
- In a circle of pairs, an OTHER that has a known time of its own gives that. Otherwise each pair that's
  left takes OTHER's time as it would be without them, and is refused if that time or its offset changes,
  as it can with `A=B B=A` or with two shots from one camera.
- A pair is refused if its time would come from a correction that the command replaces. So a circle such as
  `IMG_1=IMG_1` can be accepted once, and refused when it's repeated.

### Cameras
- The Make, Model and BodySerialNumber in a picture's Exif data name its camera, or fill in what its
  sidecars' name lacks.
- If pictures of one make and model give two serial numbers, those with none are a third camera. Correcting
  a numbered one then warns of those that it leaves uncorrected.
- Pictures that name no camera count as one camera for each folder, by where they are now.
- Two names only disagree on a part that both have, and two cameras whose names disagree never share a
  picture, even at one path. A corrected picture that gains a part of a name goes by the new one, and one
  that loses its make, model or serial number, or all three, stays with its camera until it's undone.
- A camera that Exif data has renamed keeps the known times of an earlier release's correction.
- A picture with no serial number stays with the numbered camera that it was corrected with, even once a
  second number turns up, until it's undone or gets a number of its own. Only the numbers of pictures
  that are in the folder count, and a number with no make or model joins no other camera.
- If the journal has a camera both with its number and without, unfinished work on either is finished for
  all of its pictures. Otherwise, or if both have some, the known times with the number count.

### Moved, copied and edited pictures
- An image is unchanged if it has the digest that it had at any correction since the last undo, or at
  an unfinished undo that leaves it with no dated sidecar.
- An image that the tool isn't allowed to read gets no digest. That's a failure if its picture may be
  in the journal, and has moved or lost its note or its camera's name.
- A moved picture is known by its note, or else by a time that it has had together with an unchanged
  image. Its time and its file name are enough if it has no images, or if that time is a corrected
  one. The time alone is never enough.
- A picture with no note at a recorded path is that picture if it shows a time that it has had. It's
  also that picture, changed by hand, if it has an unchanged image.
- Where an older journal's record has no digests, an image's size needs more signs beside it. A size is
  rare if no other shot in the journal has it.
  - A move takes one: the file name, a modification time, a second image's size, or the exact time if
    the size is rare.
  - A change by hand takes a rare size, a second size or a modification time.
  - A copy takes three of the file name, the exact time, a modification time that was given, a rare
    size and a second size. The last two are enough together.
- If several pictures fit one record, the closest gets it: by their images, then their modification
  times, their corrections, their names and last their notes. The others are new, unless they're
  copies of it. Two that differ in none of these ways may get each other's modification times.
- Undo gives a copy the modification times of its source, which is the picture at the recorded path, or
  else the one with the most files. A copy isn't missing the images that it lacked when a command first
  recorded it.
- An image that's parted from its sidecar counts as not corrected in the status. It's known by its
  digest, or by its path and its second if it was edited. A copy of it needs a corrected modification
  time too, and so does an image whose duplicate was there when it missed an undo.
- If the parts of one shot trade images, each record stays with its sidecar.
- If a journal from the first release has a moved picture twice, the earlier modification times
  count. A picture that it shifted twice needs two undos.

### Two shots with one name
- An image that's new or changed since its picture's correction is another shot's if it's an unchanged image
  of a picture with a different original time. So it is if the picture's original came from Exif data, and
  the image's shows a second that the picture never had. That stops a correction, an undo and a pair.
- A picture with another shot's image also stops any command that would finish interrupted work on it,
  and `--discard-edits` doesn't help. Originals that differ only in the fraction or the offset are two
  times, unless one just lacks an offset, or a fraction that its image's Exif data has.
- An uncorrected picture has another shot's image too, if a corrected image has left its own picture for
  it, and its time isn't one that that picture had or that its images show. If it has a dated sidecar,
  that only counts while the image's own sidecar is still in the folder. An empty file is no shot's.
- With no digest, an image is known by its size and its modification time. With no record, it counts as
  new unless it has the corrected modification time.
- A picture with a dated sidecar has two cameras' images if one shows a second that the picture never had,
  and disagrees with another of its files on the camera. That stops a pair, but not an undo. It stops the
  correction of every camera that one of its files names, and of the one that it's listed under, which may
  be the folder's unnamed one. That includes finishing one.

### Exports
- A picture's note makes it a recorded one for its exports. An image that the journal has is an export,
  under any name, just if it shows a second that its own picture was given, other than the original.
- An export that shares its name with a picture that has no sidecar, as DSC_1.JPG beside DSC_1.NEF
  does, is one of that picture's files, with no warning. If it's corrected so and then moved, undo counts
  it and gives it its modification time back.

### Undo
- Undo keeps other edits to a sidecar, but gives each file the modification time that the journal
  first saw. Without the journal it still restores the sidecars, and leaves modification times alone.
- Undo removes a sidecar that the tool made, wherever it is in the folder and even without the journal. If
  any byte of it has changed, it stays, with the original time, even with `--discard-edits`.
  If undo is killed as it takes away one that was edited in that instant, the next command that
  changes files puts it back and stops, and can then be run again.
- If an editor removes the field that held a corrected capture time, `undo --discard-edits` puts the
  original in the next one.
- The journal is removed once everything is undone. It stays while it has the record of a picture
  or an image that has left, in case that comes back, even if another has taken its name. It doesn't
  stay for a sidecar whose images were all found elsewhere.
- An image counts as missing while a link is in its place. One that missed an undo is back once a
  picture of that shot has a file with two of its path, its contents and its corrected modification
  time. Meanwhile its picture counts as not corrected, and can be corrected afresh.

### A folder inside another
- A journal below is also an obstacle if it lists no correction, but has the record of a picture that's
  in its folder and still corrected, or has a modification time to give an image that's back (rule 11).
  One that stays only for files that have left is no obstacle.
- `resume` is refused as `undo` is, if it would finish an undo that gives modification times back. An
  interrupted undo in a folder with no journal leaves one there, and `resume` can finish that.
- Undo's warning also counts a picture that the journal first saw with corrected times. `resume` and
  `apply` give it too when they finish an undo. Once another folder's undo has restored such a
  picture, it keeps the modification times that that undo gave it.
