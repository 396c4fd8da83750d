// Runs of everyday commands, with all that each one prints.
import server/scenarios { CommandResult, run_command, write_file }
import ./names
import ./trip { errors, expect_refusal, lines, succeed, with_tool, write_sidecar }

const canon = "Canon EOS R6"

// Each picture's original time, its time an hour on, and the digest of its raw file.
const shots: List<(Text, Text, u64)> = [
  ("06:00:00", "07:00:00+02:00", 760400141931043058),
  ("09:30:00", "10:30:00+02:00", 5920849039106656986),
  ("10:00:00", "11:00:00+02:00", 11173041594896993192),
  ("11:00:00", "12:00:00+02:00", 6569416642400293726),
  ("11:30:00", "12:30:00+02:00", 12608469067712584878),
  ("15:00:00", "16:00:00+02:00", 10760886513076465979),
]

fn with_six_shots(scene: fn()) {
  with_tool(() => {
    for at, (original, _, _) in shots {
      write_file("trip/IMG_{at + 1}.CR3", "raw {at + 1}")
      write_sidecar("IMG_{at + 1}", original, canon)
    }

    scene()
  })
}

test "drift levels off far from the known pictures, and can't run backward" with scenarios {
  with_six_shots(() => {
    command = "apply trip --dry-run IMG_3=2026-07-14T11:00+02:00 IMG_4=2026-07-14T10:01Z"
    expect succeed(command) == lines([
      "2026-07-14T06:00:00 -> 2026-07-14T06:59:00+02:00  IMG_1",
      "2026-07-14T09:30:00 -> 2026-07-14T10:29:30+02:00  IMG_2",
      "2026-07-14T10:00:00 -> 2026-07-14T11:00:00+02:00  IMG_3",
      "2026-07-14T11:00:00 -> 2026-07-14T12:01:00+02:00  IMG_4",
      "2026-07-14T11:30:00 -> 2026-07-14T12:31:30+02:00  IMG_5",
      "2026-07-14T15:00:00 -> 2026-07-14T16:02:00+02:00  IMG_6",
      "{canon}: would change 6 of 6 pictures, shift +0:59:00 to +1:02:00",
    ])
    expect_refusal(
      "apply trip IMG_3=2026-07-14T12:00+02:00 IMG_4=2026-07-14T11:00+02:00",
      "{canon}: these times would not keep its shooting order: "
        + "IMG_3 (2026-07-14T10:00:00) at 2026-07-14T12:00:00+02:00, "
        + "and IMG_4 (2026-07-14T11:00:00) at 2026-07-14T11:00:00+02:00",
    )
  })
}

// The journal of a correction by an hour that was interrupted.
fn write_unfinished_journal() {
  var records = List<Text>()
  for at, (original, corrected, digest) in shots {
    (before, after) = ("'2026-07-14T{original}'", "'2026-07-14T{corrected}'")
    records.push("""
      'IMG_{at + 1}':\{'camera':'{canon}','original':{before},'written':[{after}],'files':\{
      '.CR3':\{'modified':'1600000000000000000','size':5,'digests':[{digest}]\},
      '.xmp':\{'modified':'1600000000000000000','size':503\}\},
      'lacks_times':false,'latest':[{before},{after}],'loses_time':false,'is_from_exif':false\}
      """)
  }

  known = `{'picture':'IMG_3','original':'2026-07-14T10:00:00','truth':'2026-07-14T11:00:00+02:00'}`
  text = """
    \{'corrections':\{'{canon}':[{known}]\},'unfinished':['{canon}'],
    'pictures':\{{records.join(",")}\},'parted':[]\}
    """
  write_file("trip/{names.journal}", text.replace("'", "\""))
}

test "a saved correction is resumed, and then a time that's changed by hand stops its undo"
    with scenarios {
  with_six_shots(() => {
    write_unfinished_journal()
    for at in 0..2 { write_sidecar("IMG_{at + 1}", shots[at].1, canon) }
    expect succeed("resume trip") == "{canon}: changed 6 of 6 pictures, shift +1:00:00\n"

    write_sidecar("IMG_2", "18:00:00+02:00", canon)
    expect_refusal(
      "undo trip",
      "IMG_2: its capture time was changed after it was corrected. --discard-edits overwrites that",
    )
    expect succeed("undo trip --discard-edits -n") == lines([
      "2026-07-14T07:00:00+02:00 -> 2026-07-14T06:00:00  IMG_1",
      "2026-07-14T18:00:00+02:00 -> 2026-07-14T09:30:00  IMG_2",
      "2026-07-14T11:00:00+02:00 -> 2026-07-14T10:00:00  IMG_3",
      "2026-07-14T12:00:00+02:00 -> 2026-07-14T11:00:00  IMG_4",
      "2026-07-14T12:30:00+02:00 -> 2026-07-14T11:30:00  IMG_5",
      "2026-07-14T16:00:00+02:00 -> 2026-07-14T15:00:00  IMG_6",
      "{canon}: would change 6 of 6 pictures, back to the original times",
    ])
  })
}

test "correcting one of two bodies warns of the pictures that could be from either" with scenarios {
  with_tool(() => {
    for at, number in [" #123", " #456", "", ""] {
      write_sidecar("{at + 1}", "09:{at}0:00", canon + number)
    }

    expect run_command("apply trip 1=2026-07-14T10:00+02:00") == CommandResult {
      stdout: "{canon} #123: changed 1 of 1 picture, shift +1:00:00\n",
      stderr: errors(["{canon}: 2 pictures with no serial number left alone"]),
    }
  })
}

test "times of unknown order are refused, and status lists what a damaged sidecar leaves"
    with scenarios {
  with_tool(() => {
    for at, time in ["09:00:00+02:00", "10:00:00+01:00", "11:00:00"] {
      write_sidecar("{at + 1}", time, canon)
    }

    expect_refusal(
      "apply trip 1=2026-07-14T10:00+02:00",
      "{canon}: its times have several offsets from UTC and some have none, so their order is unknown",
    )

    write_file("trip/3.xmp", "<xmpmeta>")
    expect run_command("status trip") == CommandResult {
      exit_code: 1,
      stdout: lines([
        "{canon}: 2 pictures, not corrected",
        "  first  2026-07-14T09:00:00+02:00  1",
        "  last   2026-07-14T10:00:00+01:00  2",
      ]),
      stderr: errors([
        "3.xmp: left alone, since its capture time is unknown",
        "3.xmp: it isn't well-formed XML, at byte 9",
      ]),
    }
  })
}
