// Whole commands that take a true time from another picture.
import server/scenarios { remove_file, run_command, write_file }
import ./full_disk { interrupt, padded }
import ./images { Shot }
import ./samples { xmp_of }
import ./sidecar
import ./stamp { Stamp }
import ./trip {
  expect_refusal, expect_time, lines, shoot, snapshot, succeed, with_tool, write_sidecar,
}

const pixel = Shot { make: "Google", model: "Pixel 8", serial: "", subseconds: "45" }
const canon = "Canon EOS R6"
const from_phone = "canon/IMG_1.CR3=2026-07-14/PXL_1.DNG"

fn with_phone(scene: fn()) {
  with_tool(() => {
    shoot("canon/IMG_1", canon, "2026-07-14T09:00:00")
    shoot("canon/IMG_2", canon, "2026-07-15T09:00:00")
    shoot("canon/IMG_3", canon, "2026-07-16T09:00:00")
    shoot("fuji/DSCF1", "X-T5", "2026-07-15T03:00:00")
    shoot("fuji/DSCF2", "X-T5", "2026-07-15T05:00:00")
    first = Shot { ..pixel, time: "2026:07:14 10:03:07", offset: "+02:00" }
    second = Shot { ..pixel, time: "2026:07:16 09:03:27", offset: "+01:00" }
    write_file("trip/2026-07-14/PXL_1.DNG", first.tiff())
    write_file("trip/2026-07-16/PXL_2.DNG", second.tiff())
    scene()
  })
}

fn no_offset(name: Str) -> Text {
  "{name}: its capture time has no offset from UTC. Correct its camera first"
}

test "a pair takes the other's fraction and offset, and leaves it alone" with scenarios {
  with_phone(() => {
    before = snapshot()
    pair = "canon/IMG_1.CR3=2026-07-14/PXL_1" + each(".DNG", "", ".xmp")
    expect succeed("apply trip --dry-run {pair}") == lines([
      "2026-07-14T09:00:00 -> 2026-07-14T10:03:07.450+02:00  canon/IMG_1",
      "2026-07-15T09:00:00 -> 2026-07-15T10:03:07.450+02:00  canon/IMG_2",
      "2026-07-16T09:00:00 -> 2026-07-16T10:03:07.450+02:00  canon/IMG_3",
      "Canon EOS R6: would change 3 of 3 pictures, shift +1:03:07.450",
    ])
    _ = succeed("apply trip {pair}")
    expect_time("canon/IMG_1", "2026-07-14T10:03:07.450+02:00")
    expect snapshot().all((path, file) => {
      path.starts_with("canon/") or path.starts_with(".") or before.get(path) == file
    })
  })
}

test "pairs correct drift, mix with typed times, and outlast the other's undo" with scenarios {
  with_phone(() => {
    expect succeed("apply trip {from_phone} canon/IMG_3=2026-07-16/PXL_2")
      == "Canon EOS R6: changed 3 of 3 pictures, shift +1:03:07.450 to +1:03:27.450\n"
    expect succeed(
      "apply trip fuji/DSCF1.CR3=canon/IMG_2.xmp fuji/DSCF2.CR3=2026-07-15T12:03:19+02:00"
    ) == "X-T5: changed 2 of 2 pictures, shift +7:03:17.450 to +7:03:19\n"
    if each(false, true) { _ = succeed("apply trip canon/IMG_2=2026-07-15T20:00Z") }
    expect succeed("undo trip \"{canon}\"")
      == "Canon EOS R6: changed 3 of 3 pictures, back to the original times\n"
    expect succeed("status trip") == lines([
      "Google Pixel 8: 2 pictures, not corrected",
      "  first  2026-07-14T10:03:07.450+02:00  2026-07-14/PXL_1",
      "  last   2026-07-16T09:03:27.450+01:00  2026-07-16/PXL_2",
      "Canon EOS R6: 3 pictures, not corrected",
      "  first  2026-07-14T09:00:00  canon/IMG_1",
      "  last   2026-07-16T09:00:00  canon/IMG_3",
      "X-T5: 2 pictures, 2 corrected",
      "  first  2026-07-15T10:03:17.450+02:00  fuji/DSCF1",
      "  last   2026-07-15T12:03:19+02:00  fuji/DSCF2",
      "  known  2026-07-15T10:03:17.450+02:00  fuji/DSCF1",
      "  known  2026-07-15T12:03:19+02:00  fuji/DSCF2",
    ])
  })
}

test "another camera's picture of the same name and second doesn't become a copy or an export"
    with scenarios {
  with_phone(() => {
    trip.move_path("2026-07-14/PXL_1.DNG", "phone/IMG_1.DNG")
    if each(false, true) { write_sidecar("phone/IMG_1", "10:03:07.45+02:00", "") }
    _ = succeed("apply trip canon/IMG_1=phone/IMG_1")
    expect succeed("apply trip canon/IMG_1=phone/IMG_1")
      == "Canon EOS R6: changed 0 of 3 pictures, shift +1:03:07.450\n"
    expect succeed("status trip").contains("Google Pixel 8: 2 pictures, not corrected")
  })
}

test "a pair's other picture has to be there, and have an offset" with scenarios {
  with_phone(() => {
    expect_refusal(
      "apply trip canon/IMG_1.CR3=2026-07-14/PXL_9.DNG",
      "2026-07-14/PXL_9.DNG: no picture with a capture time has this path in the folder",
    )
    expect_refusal("apply trip fuji/DSCF1.CR3=canon/IMG_2.CR3", no_offset("canon/IMG_2"))
  })
}

test "the sidecars of a pair's other picture have to agree, even once it's corrected"
    with scenarios {
  with_phone(() => {
    if each(false, true) { _ = succeed("apply trip {from_phone}") }
    write_sidecar("canon/IMG_1.CR3", "08:00:00+02:00", canon)
    expect_refusal("apply trip fuji/DSCF1=canon/IMG_1", two_times("canon/IMG_1"))
  })
}

fn two_times(name: Str) -> Text {
  "{name}: its sidecars give different times. If they're two pictures, rename one"
}

test "the sidecars of a pair's other picture may leave its offset out, but can't give two"
    with scenarios {
  first = each("", "+02:00", "+05:00")
  second = each("", "+02:00", "+05:00")
  offsets = Set.of([first, second].filter(offset => not offset.is_empty())).keys()
  with_phone(() => {
    write_sidecar("phone/1", "10:00:00{first}", "Phone")
    write_sidecar("phone/1.JPG", "10:00:00{second}", "Phone")
    command = "apply trip canon/IMG_1=phone/1"
    match offsets {
      [] => expect_refusal(command, no_offset("phone/1"))
      [offset] => {
        _ = succeed(command)
        expect_time("canon/IMG_1", "2026-07-14T10:00:00{offset}")
      }
      else => expect_refusal(command, two_times("phone/1"))
    }
  })
}

test "a pair takes a time that was changed by hand as it is" with scenarios {
  with_phone(() => {
    _ = succeed("apply trip {from_phone}")
    write_sidecar("canon/IMG_1", "11:11:11+03:00", canon)
    _ = succeed("apply trip fuji/DSCF1=canon/IMG_1" + each("", " --discard-edits"))
    expect_time("fuji/DSCF1", "2026-07-14T11:11:11+03:00")
    expect snapshot()["canon/IMG_1.xmp"].text == xmp_of(canon, "2026-07-14T11:11:11+03:00")
  })
}

test "a pair that would reverse the shooting order is refused" with scenarios {
  with_phone(
    () => expect_refusal(
      "apply trip {from_phone} canon/IMG_2=2026-07-14T08:00Z",
      "Canon EOS R6: these times would not keep its shooting order: "
        + "canon/IMG_1 (2026-07-14T09:00:00) at 2026-07-14T10:03:07.450+02:00, "
        + "and canon/IMG_2 (2026-07-15T09:00:00) at 2026-07-14T08:00:00+00:00",
    )
  )
}

test "two pictures that one camera shot at different times are no pair" with scenarios {
  with_phone(() => {
    expect_refusal("apply trip canon/IMG_1=canon/IMG_2", no_offset("canon/IMG_2"))
    _ = succeed("apply trip {from_phone}")
    expect_refusal("apply trip canon/IMG_1=canon/IMG_2", broken("canon/IMG_1", "canon/IMG_2"))
  })
}

fn broken(picture: Str, other: Str) -> Text {
  "{picture}: it can't take its time from {other}, since this command would then change that time"
}

test "what follows the last = is a time if it's empty or has a colon" with scenarios {
  with_phone(() => {
    rest = each("", "=", "=2026-07-14T10:03:07", "=10:03/PXL_1.DNG", "=2026-07-14/PXL_1=")
    outcome = run_command("apply trip canon/IMG_1.CR3{rest}")
    expect outcome.exit_code == 2 and outcome.stdout == "" and outcome.stderr.contains("offset")
  })
}

test "what follows the last = is a path if it isn't empty and has no colon" with scenarios {
  with_phone(() => {
    expect_refusal(
      "apply trip canon/IMG_1=2026-07-14",
      "2026-07-14: no picture with a capture time has this path in the folder",
    )
    shoot("a=b:c", "Leica", "2026-07-14T09:00:00")
    _ = succeed("apply trip a=b:c=2026-07-14/PXL_1")
    expect_time("a=b:c", "2026-07-14T10:03:07.450+02:00")
  })
}

test "the help shows a pair" with scenarios {
  with_tool(() => {
    expect succeed(each("--help", "apply --help")).contains("PICTURE=OTHER")
  })
}

// Corrects a card that names no camera, and stops `command` before it has changed any picture.
fn interrupt_card(original: Str, command: Str) {
  shoot("card/1", "", original)
  write_file("trip/card/2.xmp", padded(xmp_of("", original)))
  _ = succeed("apply trip card/1=2026-07-14T10:00+02:00")
  interrupt(command)
}

test "a pair takes the time that an interrupted command left for the other" with scenarios {
  (command, time) = each(
    ("apply trip card/1=2026-07-14/PXL_1", "2026-07-14T10:03:07.450+02:00"),
    ("undo trip", "2026-07-14T09:00:00+05:00"),
  )
  folder = each("card", "Rome")
  with_phone(() => {
    interrupt_card("2026-07-14T09:00:00+05:00", command)
    if folder != "card" { trip.move_path("card", folder) }
    _ = succeed("apply trip canon/IMG_1={folder}/1")
    expect_time("canon/IMG_1", time)
    expect succeed("status trip").contains("first  {time}  {folder}/1\n")
  })
}

test "a pair is refused if an interrupted undo takes the other's offset away" with scenarios {
  with_phone(() => {
    interrupt_card("2026-07-14T09:00:00", "undo trip")
    expect_refusal("apply trip canon/IMG_1=card/1", no_offset("card/1"))
  })
}

test "a pair takes an editor's offset that an interrupted undo leaves alone" with scenarios {
  with_phone(() => {
    interrupt_card("2026-07-14T09:00:00+05:00", "undo trip")
    write_sidecar("card/1", "09:00:00+03:00", "")
    _ = succeed("apply trip canon/IMG_1=card/1")
    expect_time("canon/IMG_1", "2026-07-14T09:00:00+03:00")
    expect snapshot()["card/1.xmp"].text == xmp_of("", "2026-07-14T09:00:00+03:00")
  })
}

test "a pair ends alike whether it finishes the other's undo or comes after it" with scenarios {
  set_time_limit(120s)
  times = ["09:00:00+02:00", "09:00:00.5+05:00", "09:00:00"]
  (first, second, rewritten) = (each(0..3), each(0..3), each(0..4))
  var endings = List<(Int, Text, Stamp)>()
  for is_resumed in [false, true] {
    with_tool(() => {
      shoot("canon/IMG_1", canon, "2026-07-14T09:00:00")
      write_sidecar("card/1.CR3", times[first], "")
      interrupt_card("2026-07-14T{times[second]}", "undo trip")
      if times.get(rewritten) is some(time) { write_sidecar("card/1.CR3", time, "") }
      if is_resumed { _ = succeed("resume trip") }
      outcome = run_command("apply trip canon/IMG_1=card/1")
      endings.push((outcome.exit_code, outcome.stderr, shown("canon/IMG_1")))
    })
  }

  expect endings[0] == endings[1]
}

test "a pair takes the time that the same command gives the other, in any order" with scenarios {
  var known: List<Text> = [from_phone, "canon/IMG_3=2026-07-16/PXL_2"]
  known.insert(each(0..3), "fuji/DSCF1=canon/IMG_2")
  with_phone(() => {
    if each(false, true) { _ = succeed("apply trip canon/IMG_2=2026-07-15T20:00Z") }
    command = "apply trip {known.join(" ")}"
    _ = succeed(command)
    expect_time("canon/IMG_2", "2026-07-15T10:03:17.450+02:00")
    expect_time("fuji/DSCF1", "2026-07-15T10:03:17.450+02:00")

    before = snapshot()
    _ = succeed(command)
    expect snapshot() == before
  })
}

test "a pair takes the offset that the other ends with, and not the one that was typed for it"
    with scenarios {
  with_phone(() => {
    _ = succeed("apply trip fuji/DSCF1=canon/IMG_3 canon/IMG_3=2026-07-16T08:00Z {from_phone}")
    expect_time("fuji/DSCF1", "2026-07-16T10:00:00+02:00")
  })
}

test "two cameras can take times from each other's known pictures" with scenarios {
  with_phone(() => {
    _ = succeed(
      "apply trip fuji/DSCF1=canon/IMG_1 canon/IMG_3=fuji/DSCF2 "
        + "{from_phone} fuji/DSCF2=2026-07-16/PXL_2"
    )
    expect_time(each("canon/IMG_1", "fuji/DSCF1"), "2026-07-14T10:03:07.450+02:00")
    expect_time(each("canon/IMG_3", "fuji/DSCF2"), "2026-07-16T10:03:27.450+02:00")
  })
}

test "a circle of pairs is refused if it would move a time that it has copied" with scenarios {
  with_phone(
    () => expect_refusal(
      "apply trip {from_phone} fuji/DSCF1=canon/IMG_2 canon/IMG_3=canon/IMG_2",
      broken("fuji/DSCF1", "canon/IMG_2")
        + "\nshift-photo-times: "
        + broken("canon/IMG_3", "canon/IMG_2"),
    )
  )
}

test "two pictures can't trade their times or their offsets" with scenarios {
  with_tool(() => {
    shoot("A", "Canon", "2026-07-14T10:00:00+02:00")
    shoot("B", "Fuji", "2026-07-14T09:00:00" + each("+02:00", "+01:00"))
    expect_refusal(
      "apply trip A=B B=A",
      "{broken("A", "B")}\nshift-photo-times: {broken("B", "A")}",
    )
  })
}

test "a circle of pairs that already agree is accepted" with scenarios {
  with_tool(() => {
    shoot("A", "Canon", "2026-07-14T10:00:00+02:00")
    shoot("B", each("Canon", "Fuji"), "2026-07-14T10:00:00+02:00")
    _ = succeed("apply trip " + each("A=A", "A=B", "A=B B=A"))
    expect_time("A", "2026-07-14T10:00:00+02:00")
  })
}

// Three cameras each shot the same three scenes.
type Index = Int where 0 <= it <= 2

type Source =
  | typed(second: Index, zone: Index)
  | camera(Index)
  | any_picture(camera: Index, scene: Index)

data Operand { camera: Index, scene: Index, source: Source }

fn Operand.name(self) -> Text { "{@camera}_{@scene}" }

fn Operand.truth(self) -> Text {
  match @source {
    :typed(second, zone) => "2026-07-1{@scene}T10:00:0{second}+0{zone}:00"
    :camera(camera) => "{camera}_{@scene}"
    :any_picture(camera, scene) => "{camera}_{scene}"
  }
}

fn shown(name: Str) -> Stamp {
  sidecar.read(snapshot()["{name}.xmp"].text)?.shown else panic("it has a time")
}

// With three cameras, only a circle makes a chain of three pairs.
fn has_circle(operands: [Operand]) -> Bool {
  links = operands.filter_map(each => match each.source {
    :typed(_, _) => none
    :camera(other) | :any_picture(other, _) => (each.camera, other)
  })

  links.any(
    middle => links.any(before => before.1 == middle.0) and links.any(next => next.0 == middle.1)
  )
}

test "any mix of pairs ends with each showing one moment, or changes nothing" (
  first: Operand,
  more: [Operand?; 3],
) with scenarios {
  set_time_limit(120s)
  operands = [first] + more.filter_map(each => each)
  with_tool(() => {
    for camera in 0..3 {
      for scene in 0..3 {
        time = "2026-07-1{scene}T0{camera}:00:0{camera * scene}.25{["", "Z", "+01:00"][camera]}"
        write_file("trip/{camera}_{scene}.xmp", xmp_of("Camera {camera}", time))
      }
    }

    before = snapshot()
    command = "apply trip " + operands.map(each => "{each.name()}={each.truth()}").join(" ")
    exit_code = run_command(command).exit_code
    if exit_code != 0 {
      expect exit_code == 1 and snapshot() == before
      return
    }

    for pair in operands.filter(each => each.source is not :typed(_, _)) {
      expect shown(pair.name()).instant() == shown(pair.truth()).instant()
    }

    // A circle's times may now come from the correction that repeating it would replace.
    after = snapshot()
    again = run_command(command)
    expect (again.exit_code == 0 and again.stderr == "")
      or (has_circle(operands)
        and again.exit_code == 1
        and again.stderr.contains("can't take its time"))
    expect snapshot() == after
  })
}

fn uncorrected(name: Str) -> Text {
  "{name}: it isn't corrected, though its camera is. Correct it too, or type its time"
}

const zoned = Shot { offset: "+01:00" }

test "a pair's other picture has to be corrected too, if it's newer than its camera's correction"
    with scenarios {
  with_phone(() => {
    trip.write_image("DSC_1.NEF", "09:00:00", zoned)
    _ = succeed(trip.fix_nikon)
    trip.write_image("DSC_4.NEF", "09:30:00", each(zoned, Shot {}))
    expect_refusal("apply trip canon/IMG_1=DSC_4.NEF", uncorrected("DSC_4"))
    _ = succeed("{trip.fix_nikon} canon/IMG_1=DSC_4.NEF")
    expect_time("canon/IMG_1", "2026-07-14T10:30+02:00")
  })
}

type Relapse = parted | parted_and_given_sidecar | sidecar_deleted | sidecar_reset

test "a pair can't take its time from a picture that's back to its camera's time" with scenarios {
  with_phone(() => {
    trip.write_image("DSC_1.JPG", "09:00:00", zoned)
    _ = succeed("apply trip DSC_1=2026-07-14T" + each("10:00+01:00", "09:00+05:00"))
    relapse = each(Relapse.all)
    name = if relapse is :parted | :parted_and_given_sidecar { "jpg/DSC_1" } else { "DSC_1" }
    if name != "DSC_1" { trip.move_path("DSC_1.JPG", "{name}.JPG") }
    if relapse is :sidecar_deleted { remove_file("trip/DSC_1.xmp") }
    if relapse is :parted_and_given_sidecar | :sidecar_reset {
      write_sidecar(name, "09:00:00+01:00", "")
    }

    expect_refusal("apply trip canon/IMG_1={name}", uncorrected(name))
    _ = succeed("undo trip")
    _ = succeed("apply trip canon/IMG_1={name}")
  })
}

test "a new picture of an interrupted camera gives the time that finishing the work leaves it"
    with scenarios {
  (command, time) =
    each(("apply trip card/1=2026-07-14T12:00Z", "12:30Z"), ("undo trip", "09:30+05:00"))
  with_phone(() => {
    interrupt_card("2026-07-14T09:00:00+05:00", command)
    write_sidecar("card/3", "09:30:00+05:00", "")
    _ = succeed("apply trip canon/IMG_1=card/3")
    expect_time("canon/IMG_1", "2026-07-14T{time}")
  })
}

test "a pair can't take its time from a correction that the command replaces" with scenarios {
  with_phone(() => {
    _ = succeed("apply trip {from_phone} canon/IMG_3=2026-07-16/PXL_2 fuji/DSCF1=canon/IMG_1")
    expect_refusal("apply trip canon/IMG_1=canon/IMG_1", broken("canon/IMG_1", "canon/IMG_1"))
    expect_refusal(
      "apply trip canon/IMG_1=fuji/DSCF1 fuji/DSCF1=canon/IMG_1",
      "{broken("canon/IMG_1", "fuji/DSCF1")}\nshift-photo-times: {broken("fuji/DSCF1", "canon/IMG_1")}",
    )
    _ = succeed("apply trip {from_phone} canon/IMG_2=canon/IMG_2")
  })
}

test "a pair can't take its time from an interrupted correction that the command replaces"
    with scenarios {
  with_phone(() => {
    interrupt_card("2026-07-14T09:00:00", "apply trip card/1=2026-07-14T12:00Z")
    expect_refusal("apply trip card/1=card/1", broken("card/1", "card/1"))
  })
}

test "a time that was changed by hand comes from no correction" with scenarios {
  with_phone(() => {
    _ = succeed("apply trip {from_phone}")
    write_sidecar("canon/IMG_1", "11:11:11+03:00", canon)
    _ = succeed("apply trip canon/IMG_1=canon/IMG_1 --discard-edits")
    expect_time("canon/IMG_2", "2026-07-15T11:11:11+03:00")
  })
}
