# Reviews

## 2027-01-08, at c2ffa31

### What was tried
Everything ran on the built program, with hand-built images and sidecars. No real camera's file or
photo editor was tried, and nor was FAT, NFS or a user other than root.
- Pairs with linked, moved, deleted and disagreeing files, circles, and times out of range.
- Odd times and XML, names that aren't UTF-8, links, a sidecar or the journal cut short, and nested folders.
- 40,000 random histories of corrections, pairs, undos, moves, copies and editors' changes, with real
  kills. None shifted a picture twice or lost an image's modification time. They found bug 6.
- 30,000 pictures, ten to a second, with Ctrl-C, three commands at once, and every JPEG renamed and
  away during an undo. Everything came back exactly, and no timed command took more than 8 s.

### Bugs, worst first
The files are in `trip`. A time with no date is on 2026-07-14, and commands need it written in full.
Every command below exits with 0 and prints no warning.

**1. An image that's renumbered onto another's name gets that one's times, and loses its own.**
- Input: one camera's DSC_1.NEF (Exif 09:00) and DSC_2.NEF (10:00), with different modification times
  and no sidecars. Run `apply trip DSC_1.NEF=09:30Z`. Rename just the images, as a renamer that knows
  nothing of the new sidecars does: DSC_2.NEF to DSC_3.NEF, and then DSC_1.NEF to DSC_2.NEF. Run
  `undo trip`, or first `apply trip DSC_3.NEF=10:30Z`, which is the same correction.
- Right: the first shot is at 09:30, and undo gives each image its own modification time. Or else the
  command refuses or warns. README.md says that an unchanged image that's parted from its sidecar goes
  by its Exif time, and that undo gives it the modification time that it had. See also rules 6 and 9.
- Seen: `apply` puts both shots at 10:30, and undo gives both the second shot's modification time. If
  DSC_1.NEF is deleted and the later ones are each renumbered down, every image gets its neighbor's
  modification time, and the journal is removed, so theirs are lost.
- Likewise, a shot from July 20 that takes the name of a deleted DSC_2.NEF gets 10:30 on July 14.

**2. Two cameras' images with one name count as one shot if either has a dated sidecar.** Canons and
iPhones both use IMG_ and a number, and pairs invite putting both in one folder.
- Input: a Canon's IMG_1.CR2, IMG_2.CR2 and IMG_3.CR2 (09:00, 09:10, 09:20). Each has a sidecar such as
  IMG_2.CR2.xmp, with that time and no camera. Beside them is IMG_2.JPG, whose Exif data says Apple
  iPhone, 2026-07-20T12:00+02:00. Run `apply trip IMG_1.CR2=12:00+02:00`.
- Right: IMG_2.CR2 is at 12:10, or there's a refusal or a warning, as there is when there are no
  sidecars. Rule 5 keeps a camera's order, and NOTES.md says that two named cameras never share a picture.
- Seen: "changed 2 of 2 pictures". IMG_2.CR2 stays at 09:10, now before IMG_1. `status` gives it to an
  unnamed camera.
- With a pair: start with no sidecars, correct the Canon in the same way, and then add that IMG_2.JPG
  and a Nikon's DSC_1.NEF. `apply trip DSC_1.NEF=IMG_2.JPG` should give it noon on July 20, or refuse.
  It gives it the Canon's 12:10 on July 14. Repeating the Canon's correction gives the iPhone's file
  that modification time too.

**3. A pair ignores OTHER's sidecar if that's a symbolic link.**
- Input: phone/PXL_1.jpg has Exif 12:00+02:00. Correct it to 15:00+02:00, move PXL_1.xmp out of the
  folder, and leave a link to it. Run `apply trip canon/IMG_1.CR2=phone/PXL_1.jpg`. It's the same with a
  linked sidecar that the tool has never touched.
- Right: 15:00+02:00, which is what OTHER shows (rule 16), or a refusal, as correcting PXL_1 itself gets.
- Seen: IMG_1 gets 12:00+02:00, and the whole camera is three hours out.

**4. A pair takes the first offset if OTHER's images give two.**
- Input: phone/PXL_1.dng has Exif 12:00+00:00 and phone/PXL_1.jpg has 12:00+09:00, as when the zone was
  mended in the JPEG alone. There's no sidecar. Run `apply trip canon/IMG_1.CR2=phone/PXL_1.jpg`.
- Right: a refusal, as for two sidecars with those times, or else the named file's time (rules 14 and 16).
- Seen: IMG_1 gets 12:00+00:00, nine hours from the file that was named.

**5. A sidecar can end up with two DateTimeOriginals.**
- Input: IMG_1.CR2 has Exif 09:00. The rdf:Description in IMG_1.xmp holds the empty element
  `<exif:DateTimeOriginal/>`. Correct its camera.
- Right: one DateTimeOriginal, as `<exif:DateTimeOriginal></exif:DateTimeOriginal>` gives, which is the
  same XML. XMP allows a property once, and the tool itself calls a sidecar with two damaged.
- Seen: it adds an attribute of that name and keeps the element. The same goes for an element whose time
  is in CDATA or in an rdf:value. That time is ignored, and stays beside the new one. Undo mends all three.

**6. After a shift of zero, undo takes the capture time out of a sidecar that an editor made.**
- Input: D.NEF and D.JPG have Exif 09:00+02:00, and D.xmp has no time. Run `apply trip D=09:00+02:00`.
  Move D.JPG to jpg/, give it a new jpg/D.xmp with 09:00+02:00, as an editor would, and run `undo trip`.
- Right: jpg/D.xmp is unchanged and the journal is removed, as after a shift of an hour (rules 4 and 13).
- Seen: jpg/D.xmp loses its DateTimeOriginal and gets D.xmp's modification time, and the journal stays.
  The journal also stays if there was no D.xmp.

**7. `status` can swap a camera's first and last pictures.**
- Input: one camera's A.xmp has 09:00 with no offset, and its B.xmp has 10:00+02:00.
- Right: A is first, since NOTES.md ignores such an offset, and `apply` agrees.
- Seen: "first B, last A". After `apply trip A=12:00+02:00`, the first is at 13:00 and the last at 12:00.

### For the owner to decide
Each of these was seen. README.md or NOTES.md allows it, but it could hurt.
- Should a pair be refused if OTHER was corrected and has since lost its sidecar? If the sidecar was
  deleted, or OTHER is a JPEG that was moved to its own folder, the pair silently takes the uncorrected
  Exif time. The ticket says that the corrected time counts. NOTES.md asks only about the sidecar.
- Should OTHER's Exif data fill in an offset that its sidecar lacks? A phone's picture whose sidecar has
  `2026:07:14 12:00:00.000` is refused with "Correct its camera first", though its image has the offset.
- Should `apply` warn of a new picture that shows a second that another was given? An export named
  beach.jpg, an export with a dated sidecar, and a renamed picture with an edited image and no note
  were each shifted twice in silence.
- Should IMG_1_01.CR2.xmp, darktable's name for a second version, belong to IMG_1.CR2? If it names no
  camera, it counts as an unnamed camera's picture, and keeps the wrong time with no warning.
- Should a picture that was named as OTHER ever be taken for an export? If c/IMG_1 names no camera,
  `apply trip c/IMG_1=p/IMG_1234.JPG` works once. Repeating it is refused, with "no picture with a
  capture time has this path", which doesn't say why.

## 2027-01-08, a second review, at df4bc64

### What was tried
The code is the same, so this looked elsewhere, again on the built program with hand-built files. Real
cameras, editors, FAT, NFS and other users are still untried.
- About 20,000 runs with a system call made to fail (EIO, EACCES, ENOSPC or EINVAL), at each step of a
  correction, a replacement and an undo. Repeating or undoing then gave the exact result every time.
- 8,000 random histories of one picture, in which a pretend editor respells the XML, adds or resets
  times, and drops the note. None panicked, lost a rating or ended with a wrong capture time. They found
  bugs 13 and 14.
- A sidecar's owner, mode, ACL and extended attributes, which are all kept. A second command while the
  first is held up by a pipe, which waits and says so.
- A 50 MB sidecar, 5,000 folders with the same file names, and 12,000 shots from a stopped clock whose
  JPEGs were then renamed. No timed command took more than 3 s.
- One camera under two names and two under one, empty images, videos, and the gaps that README.md and
  NOTES.md name.

### Bugs, worst first
The numbers go on from above, and times are written as they are there. Every command exits with 0, and
prints no warning unless one is mentioned.

**8. Undoing a folder and then one inside it can lose the original modification times for good.**
- Input: c/D.CR2 has Exif 09:00 and no sidecar. Run `apply trip c/D=12:00Z`, delete c/D.xmp, and run
  `apply trip/c D=12:00Z`, `undo trip` and `undo trip/c`.
- Right: the image has its first modification time. README.md allows deleting a sidecar, and says that
  "undoing both gives everything back, in either order". See also rules 6 and 9.
- Seen: the first undo gives it back, and the second sets it to 12:00 again. Both journals are then gone.
- It's the same with nothing deleted: give it a dated sidecar of its own, and run `apply trip c/D=12:00Z`,
  `undo trip/c` (which warns), `apply trip/c D=13:00Z`, `undo trip` and `undo trip/c`.
- If an editor drops such a sidecar's note between the two corrections, the last undo also puts the
  capture time back to 12:00, and no note or journal has 09:00 any more.

**9. A burst ends up out of order if one of its sidecars lacks the fraction.**
- Input: IMG_1.CR2, IMG_2.CR2 and IMG_3.CR2 have Exif 09:00:00.20, .50 and .80. Only IMG_3 has a sidecar,
  with 09:00:00, as from an editor that writes no fractions. Run `apply trip IMG_1.CR2=12:00Z`.
- Right: IMG_3 is last, at 12:00:00.600, as it is with no sidecar (rules 5 and 14), or there's a refusal.
- Seen: IMG_3 is first, at 11:59:59.800, before 12:00:00 and 12:00:00.300.

**10. A new picture is taken for another's copy if both have an empty JPEG**, as a failed copy can leave.
- Input: A.CR2 and A.xmp have 09:00, and A.JPG has 0 bytes. Run `apply trip A=12:00Z`. Add that camera's
  B.CR2 and B.xmp, which have 12:00, and an empty B.JPG. Repeat the command, and then run `undo trip`.
- Right: B goes to 15:00, and back to 12:00. It has its own name and its own raw file (rules 6 and 11).
- Seen: B stays at 12:00. Undo then writes 09:00 in B.xmp, gives B's files A's modification times, and
  removes the journal.
- The times needn't match for a lesser harm. If a corrected picture with an empty JPEG is deleted, undo
  gives its JPEG's modification time to the empty JPEG of another camera that was never corrected.

**11. `apply` can skip a sidecar that has no time, or change it after a dry run showed nothing.**
- Input: IMG_2.CR2 has Exif 09:10, and IMG_2.xmp has only a rating. Correct its camera. Rewrite IMG_2.xmp
  with only a rating again, and keep its modification time, as some editors do. Repeat the correction.
- Right: IMG_2.xmp gains the corrected time. README.md: "If a picture's sidecars all lack a time, each
  gains one".
- Seen: "changed 0", each time it's repeated. The sidecar has no time, so the picture shows 09:10, and
  `status` counts it as not corrected. It's the same with `IMG_2.CR2=p/PXL.jpg`, which breaks rule 16.
- The dry run: correct A.CR2, which has a dated A.xmp and an undated A.CR2.xmp, and delete A.xmp.
  Repeating it says "would change 0 of 1" and then "changed 0 of 1", but it does rewrite A.CR2.xmp.

**12. A sidecar that's all zero bytes, as after a crash, is "corrected" into one that isn't XML.**
- Input: A.CR2 has Exif 09:00, and A.xmp is 4,096 NUL bytes. Run `apply trip A=12:00Z`.
- Right: a refusal, which NOTES.md gives for a damaged sidecar.
- Seen: "changed 1 of 1", and `status` says "1 corrected". The XML was added after the NULs, and Python's
  parser rejects the file at its first byte. A file of plain text gets the same. Undo restores both.

**13. Undo can leave a corrected time in a sidecar's other fields.**
- Input: A.xmp has 09:00 in DateTimeOriginal and in xmp:CreateDate. Run `apply trip A=12:00Z`. As an editor
  might from its catalog, drop the note and put DateTimeOriginal back to 09:00. Run `undo trip`.
- Right: CreateDate is 09:00 again (rule 6). It was the tool that wrote 12:00 there.
- Seen: "back to the original times", but CreateDate stays at 12:00, and the journal is removed.

**14. Undo can warn that modification times weren't restored when they were.**
- Input: correct A.CR2, which has no sidecar. Drop the note from the new A.xmp, keep that file's
  modification time, and run `undo trip`.
- Right: no warning. A.CR2 gets its time back, and A.xmp had none before.
- Seen: "modification times not restored for 1 picture. If they were corrected from another folder, run
  undo there".

### For the owner to decide
Each of these was seen, with no warning. README.md or NOTES.md allows it, but it could hurt.
- Should a serial number that only some pictures have make a second camera? An editor may copy it from a
  maker note into the sidecars of just the pictures that you edit. Of IMG_1 to IMG_3, with it in
  IMG_2.xmp alone, `apply` says "changed 2 of 2 pictures" and leaves IMG_2 three hours before the others.
  If it's added after a correction, both replacing that and `undo trip "Canon EOS R6"` skip IMG_2. That's
  against rules 1 and 5, and seems the likeliest of all these to happen.
- Should there be a way to part two bodies of one model that give no serial number? With each in a folder
  of its own, and one known time for each, shifts of +1 h and -1 h were taken for drift. Their other
  pictures came out 60 and 100 minutes wrong.
- Should undo warn when an image's own Exif data now has the corrected time, as after an editor saves
  into a JPEG? It removes the sidecar and the journal, which held the only copies of the original time,
  and the next `apply` shifts it twice. Undoing and applying again, which README.md advises in one case,
  also shifts exports twice.
- Should a sidecar that disagrees with its image's Exif data get a warning? One with only an
  xmp:CreateDate from the day of editing put its picture 18 days late. One with `Z`, among images with
  +02:00, put its picture two hours late and out of order.
- Should .AVI and .MTS videos be followed as .MOV is? Renamed along with a sidecar that has lost its note,
  they're shifted twice. An .AVI that's away during an undo loses its modification time for good.
- Should a date with no time of day move too? `photoshop:DateCreated="2000-01-01"` stays when the capture
  time goes from that day to 2026.
- Should a hard link from outside the folder get a warning? The images in a backup made by `cp -al` get
  the corrected modification times too.
