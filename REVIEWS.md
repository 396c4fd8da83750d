# Reviews

## 2027-01-08, at c2ffa31

### What was tried
Everything ran on the built program, with hand-built images and sidecars. No real camera's file or
photo editor was tried, and nor was FAT, NFS or a user other than root.
- Pairs with linked, moved, deleted and disagreeing files, circles, and times out of range.
- Odd times and XML, names that aren't UTF-8, links, a sidecar or the journal cut short, and nested folders.
- 40,000 random histories of corrections, pairs, undos, moves, copies and editors' changes, with real
  kills. None shifted a picture twice or lost an image's modification time. They found bug 6.
- 30,000 pictures, ten to a second, with Ctrl-C, three commands at once, and every JPEG renamed and
  away during an undo. Everything came back exactly, and no timed command took more than 8 s.

### Bugs, worst first
The files are in `trip`. A time with no date is on 2026-07-14, and commands need it written in full.
Every command below exits with 0 and prints no warning.

**1. An image that's renumbered onto another's name gets that one's times, and loses its own.**
- Input: one camera's DSC_1.NEF (Exif 09:00) and DSC_2.NEF (10:00), with different modification times
  and no sidecars. Run `apply trip DSC_1.NEF=09:30Z`. Rename just the images, as a renamer that knows
  nothing of the new sidecars does: DSC_2.NEF to DSC_3.NEF, and then DSC_1.NEF to DSC_2.NEF. Run
  `undo trip`, or first `apply trip DSC_3.NEF=10:30Z`, which is the same correction.
- Right: the first shot is at 09:30, and undo gives each image its own modification time. Or else the
  command refuses or warns. README.md says that an unchanged image that's parted from its sidecar goes
  by its Exif time, and that undo gives it the modification time that it had. See also rules 6 and 9.
- Seen: `apply` puts both shots at 10:30, and undo gives both the second shot's modification time. If
  DSC_1.NEF is deleted and the later ones are each renumbered down, every image gets its neighbor's
  modification time, and the journal is removed, so theirs are lost.
- Likewise, a shot from July 20 that takes the name of a deleted DSC_2.NEF gets 10:30 on July 14.

**2. Two cameras' images with one name count as one shot if either has a dated sidecar.** Canons and
iPhones both use IMG_ and a number, and pairs invite putting both in one folder.
- Input: a Canon's IMG_1.CR2, IMG_2.CR2 and IMG_3.CR2 (09:00, 09:10, 09:20). Each has a sidecar such as
  IMG_2.CR2.xmp, with that time and no camera. Beside them is IMG_2.JPG, whose Exif data says Apple
  iPhone, 2026-07-20T12:00+02:00. Run `apply trip IMG_1.CR2=12:00+02:00`.
- Right: IMG_2.CR2 is at 12:10, or there's a refusal or a warning, as there is when there are no
  sidecars. Rule 5 keeps a camera's order, and NOTES.md says that two named cameras never share a picture.
- Seen: "changed 2 of 2 pictures". IMG_2.CR2 stays at 09:10, now before IMG_1. `status` gives it to an
  unnamed camera.
- With a pair: start with no sidecars, correct the Canon in the same way, and then add that IMG_2.JPG
  and a Nikon's DSC_1.NEF. `apply trip DSC_1.NEF=IMG_2.JPG` should give it noon on July 20, or refuse.
  It gives it the Canon's 12:10 on July 14. Repeating the Canon's correction gives the iPhone's file
  that modification time too.

**3. A pair ignores OTHER's sidecar if that's a symbolic link.**
- Input: phone/PXL_1.jpg has Exif 12:00+02:00. Correct it to 15:00+02:00, move PXL_1.xmp out of the
  folder, and leave a link to it. Run `apply trip canon/IMG_1.CR2=phone/PXL_1.jpg`. It's the same with a
  linked sidecar that the tool has never touched.
- Right: 15:00+02:00, which is what OTHER shows (rule 16), or a refusal, as correcting PXL_1 itself gets.
- Seen: IMG_1 gets 12:00+02:00, and the whole camera is three hours out.

**4. A pair takes the first offset if OTHER's images give two.**
- Input: phone/PXL_1.dng has Exif 12:00+00:00 and phone/PXL_1.jpg has 12:00+09:00, as when the zone was
  mended in the JPEG alone. There's no sidecar. Run `apply trip canon/IMG_1.CR2=phone/PXL_1.jpg`.
- Right: a refusal, as for two sidecars with those times, or else the named file's time (rules 14 and 16).
- Seen: IMG_1 gets 12:00+00:00, nine hours from the file that was named.

**5. A sidecar can end up with two DateTimeOriginals.**
- Input: IMG_1.CR2 has Exif 09:00. The rdf:Description in IMG_1.xmp holds the empty element
  `<exif:DateTimeOriginal/>`. Correct its camera.
- Right: one DateTimeOriginal, as `<exif:DateTimeOriginal></exif:DateTimeOriginal>` gives, which is the
  same XML. XMP allows a property once, and the tool itself calls a sidecar with two damaged.
- Seen: it adds an attribute of that name and keeps the element. The same goes for an element whose time
  is in CDATA or in an rdf:value. That time is ignored, and stays beside the new one. Undo mends all three.

**6. After a shift of zero, undo takes the capture time out of a sidecar that an editor made.**
- Input: D.NEF and D.JPG have Exif 09:00+02:00, and D.xmp has no time. Run `apply trip D=09:00+02:00`.
  Move D.JPG to jpg/, give it a new jpg/D.xmp with 09:00+02:00, as an editor would, and run `undo trip`.
- Right: jpg/D.xmp is unchanged and the journal is removed, as after a shift of an hour (rules 4 and 13).
- Seen: jpg/D.xmp loses its DateTimeOriginal and gets D.xmp's modification time, and the journal stays.
  The journal also stays if there was no D.xmp.

**7. `status` can swap a camera's first and last pictures.**
- Input: one camera's A.xmp has 09:00 with no offset, and its B.xmp has 10:00+02:00.
- Right: A is first, since NOTES.md ignores such an offset, and `apply` agrees.
- Seen: "first B, last A". After `apply trip A=12:00+02:00`, the first is at 13:00 and the last at 12:00.

### For the owner to decide
Each of these was seen. README.md or NOTES.md allows it, but it could hurt.
- Should a pair be refused if OTHER was corrected and has since lost its sidecar? If the sidecar was
  deleted, or OTHER is a JPEG that was moved to its own folder, the pair silently takes the uncorrected
  Exif time. The ticket says that the corrected time counts. NOTES.md asks only about the sidecar.
- Should OTHER's Exif data fill in an offset that its sidecar lacks? A phone's picture whose sidecar has
  `2026:07:14 12:00:00.000` is refused with "Correct its camera first", though its image has the offset.
- Should `apply` warn of a new picture that shows a second that another was given? An export named
  beach.jpg, an export with a dated sidecar, and a renamed picture with an edited image and no note
  were each shifted twice in silence.
- Should IMG_1_01.CR2.xmp, darktable's name for a second version, belong to IMG_1.CR2? If it names no
  camera, it counts as an unnamed camera's picture, and keeps the wrong time with no warning.
- Should a picture that was named as OTHER ever be taken for an export? If c/IMG_1 names no camera,
  `apply trip c/IMG_1=p/IMG_1234.JPG` works once. Repeating it is refused, with "no picture with a
  capture time has this path", which doesn't say why.
