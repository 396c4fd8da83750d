// Whole commands on cards that mix Exif data, sidecars, exports and an earlier release's journal.
import system { FileTime }
import server/scenarios { CommandResult, run_command, write_file }
import ./digest
import ./images { Shot, nikon }
import ./names
import ./samples { xmp_with }
import ./trip { errors, fix_nikon, lines, snapshot, succeed, with_tool, write_image, write_sidecar }

test "a mixed card is listed, corrected, added to and undone" with scenarios {
  with_tool(() => {
    write_image("DSC_1.NEF", "09:00:00")
    write_image("DSC_2.DNG", "09:30:00")
    write_image("DSC_2.NEF", "09:30:00", Shot { subseconds: "25" })
    write_image("DSC_3.NEF", "09:45:00")
    write_file("trip/DSC_3.xmp", xmp_with("xmp:Rating='4'"))
    write_image("DSC_4.NEF", "07:00:00")
    write_sidecar("DSC_4.NEF", "09:50:00", "")
    write_image("IMGP1.DNG", "08:15:00", Shot { ..pentax, offset: "+01:00" })
    expect succeed("status trip") == lines([
      "{nikon}: 4 pictures, not corrected",
      "  first  2026-07-14T09:00:00  DSC_1",
      "  last   2026-07-14T09:50:00  DSC_4",
      "PENTAX K-1: 1 picture, not corrected",
      "  first  2026-07-14T08:15:00+01:00  IMGP1",
      "  last   2026-07-14T08:15:00+01:00  IMGP1",
    ])
    expect succeed("{fix_nikon} --dry-run") == lines([
      "2026-07-14T09:00:00 -> 2026-07-14T10:00:00+02:00  DSC_1  (new sidecar)",
      "2026-07-14T09:30:00.250 -> 2026-07-14T10:30:00.250+02:00  DSC_2  (new sidecar)",
      "2026-07-14T09:45:00 -> 2026-07-14T10:45:00+02:00  DSC_3",
      "2026-07-14T09:50:00 -> 2026-07-14T10:50:00+02:00  DSC_4",
      "{nikon}: would change 4 of 4 pictures, shift +1:00:00",
    ])
    expect succeed(fix_nikon) == "{nikon}: changed 4 of 4 pictures, shift +1:00:00\n"

    write_image("DSC_5.NEF", "10:00:00")
    write_image("export/DSC_1-Edit.TIF", "10:00:00", Shot { offset: "+02:00" })
    expect run_command(fix_nikon) == CommandResult {
      stdout: "{nikon}: changed 1 of 5 pictures, shift +1:00:00\n",
      stderr: errors(["export/DSC_1-Edit.TIF: left alone, since it looks like an export of DSC_1"]),
    }

    write_sidecar("DSC_2", "10:30:00.250+02:00", "")
    expect run_command("undo trip --dry-run").stdout == lines([
      "2026-07-14T10:00:00+02:00 -> 2026-07-14T09:00:00  DSC_1  (sidecar removed)",
      "2026-07-14T10:30:00.250+02:00 -> 2026-07-14T09:30:00.250  DSC_2",
      "2026-07-14T10:45:00+02:00 -> 2026-07-14T09:45:00  DSC_3",
      "2026-07-14T10:50:00+02:00 -> 2026-07-14T09:50:00  DSC_4",
      "2026-07-14T11:00:00+02:00 -> 2026-07-14T10:00:00  DSC_5  (sidecar removed)",
      "{nikon}: would change 5 of 5 pictures, back to the original times",
    ])
  })
}

const pentax = Shot { make: "PENTAX   ", model: "K-1   ", serial: "" }

test "damaged images don't stop a correction" with scenarios {
  with_tool(() => {
    write_image("DSC_1.NEF", "09:00:00")
    write_file("trip/DSC_1.JPG", "not an image")
    write_image("DSC_2.DNG", "09:31:00")
    write_image("DSC_2.NEF", "09:30:00")
    write_file("trip/DSC_3.NEF", Shot {}.tiff()[..70])
    write_file("trip/DSC_4.NEF", Shot { time: "0000:00:00 00:00:00" }.tiff())
    outcome = run_command(fix_nikon)
    expect outcome.exit_code == 0
      and outcome.stdout == "{nikon}: changed 1 of 1 picture, shift +1:00:00\n"
    expect outcome.stderr.contains("DSC_2.NEF: left alone, since its capture time is unknown")
  })
}

// Writes a picture that an earlier release moved on an hour from 09:MM, and returns its record.
fn corrected_earlier(name: Str, minute: Str, camera: Str, images: [(Text, Shot)]) -> Text {
  (original, corrected) = ("2026-07-14T09:{minute}:00", "2026-07-14T10:{minute}:00+02:00")
  named = if camera == nikon {
    "tiff:Make='NIKON' tiff:Model='NIKON Z 6' aux:SerialNumber='6001'"
  } else {
    ""
  }

  write_file("trip/{name}.xmp", xmp_with("""
    xmlns:shift='urn:shift-photo-times:1/' shift:Original='{original}' shift:Corrected='{corrected}'
    shift:FormerDateTimeOriginal='{original}' exif:DateTimeOriginal='{corrected}' {named}
    """))

  var files = "'.xmp':\{'modified':'1700000002000000000','size':229,'digests':[]\}"
  for (suffix, shot) in images {
    bytes = Shot { ..shot, time: "2026:07:14 09:{minute}:00" }.tiff()
    write_file("trip/{name}{suffix}", bytes)
    sum = digest.of(bytes.size, (start, size) => bytes[start..start + size])
    files.add(
      ",'{suffix}':\{'modified':'1700000000000000000','size':{bytes.size},'digests':[{sum}]\}"
    )
  }

  """
    '{name}':\{'camera':'{camera}','original':'{original}','written':['{corrected}'],
    'files':\{{files}\},'lacks_times':false,'latest':['{corrected}']\}
    """
}

fn write_earlier_journal(camera: Str, records: [Text]) {
  known = `{'picture':'DSC_1','original':'2026-07-14T09:00:00','truth':'2026-07-14T10:00:00+02:00'}`
  text = """
    \{'corrections':\{'{camera}':[{known}]\},'unfinished':[],
    'pictures':\{{records.join(",")}\},'parted':[]\}
    """
  write_file("trip/{names.journal}", text.replace("'", "\""))
}

test "an earlier release's unnamed camera turns out to be two" with scenarios {
  with_tool(() => {
    camera = "unnamed camera in ./"
    write_earlier_journal(camera, [
      corrected_earlier("DSC_1", "00", camera, [(".NEF", Shot {})]),
      corrected_earlier("IMGP1", "20", camera, [(".DNG", pentax)]),
    ])
    write_image("DSC_2.NEF", "09:30:00")
    expect succeed("apply trip --dry-run DSC_1.NEF=2026-07-14T11:00+02:00") == lines([
      "2026-07-14T10:00:00+02:00 -> 2026-07-14T11:00:00+02:00  DSC_1",
      "2026-07-14T09:30:00 -> 2026-07-14T11:30:00+02:00  DSC_2  (new sidecar)",
      "{nikon}: would change 2 of 2 pictures, shift +2:00:00",
    ])
  })
}

test "a preview that an earlier release corrected is undone in its own folder" with scenarios {
  with_tool(() => {
    write_earlier_journal(nikon, [
      corrected_earlier("DSC_1", "00", nikon, [
        (".NEF", Shot {}),
        (".TIF", Shot { pixels: "preview" }),
      ]),
    ])
    trip.move_path("DSC_1.TIF", "previews/DSC_1.TIF")
    expect succeed("undo trip") == "{nikon}: changed 2 of 2 pictures, back to the original times\n"
    expect snapshot()["previews/DSC_1.TIF"].modified == FileTime.from_seconds(1_700_000_000)
    expect not snapshot().has(names.journal)
  })
}
