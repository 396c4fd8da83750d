# Notes

## Open questions about the spec
- **What is a sidecar?** The spec says "a small text file beside the picture". This takes it to be
  XMP, which is what photo editors write.
- **What is the shooting order?** It's the order of the original capture times, not of the file
  numbers. So a camera whose clock was set back during the trip has to be corrected in two folders.
- **How far does drift reach past the known pictures?** For as long again as they span, and then the
  shift stays level. Without that limit, two known pictures a minute apart that are a second off
  would move the end of a fortnight's trip by hours.
- **What does undo go back to?** To the original times, not to the correction before the last.

## Rules that must always hold
1. No picture is shifted twice. Every correction starts from the original time, so repeating one
   changes nothing, and replacing one is as if the earlier one had never been made.
2. Whenever a run is interrupted, no sidecar is damaged, and the work can be finished or undone.
3. A corrected picture's raw file, preview and sidecar all end with the same time.
4. The bytes of my images never change, and nothing in a sidecar changes but its capture time and
   the tool's note of the original.
5. One camera's pictures stay in the order I shot them. A correction that would reverse it is
   refused, and a refusal changes nothing.
6. Undo gives me back the sidecars and the modification times that I had.
