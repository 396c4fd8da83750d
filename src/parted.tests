// Images that are missing from their pictures during an undo.
import server/scenarios { CommandResult, run_command }
import ./names
import ./trip { errors, fix_pair, move_path, snapshot, succeed, with_pair, write_sidecar }

const one_undone = "R6 #123: changed 1 of 1 picture, back to the original times\n"

test "a preview gets its time back once it returns, and the rest isn't touched again"
    with scenarios {
  with_pair(() => {
    var expected = snapshot()
    _ = succeed(fix_pair)
    if each(false, true) { trip.forget_digests() }

    move_path("1.JPG", "jpg/1.JPG")
    expect run_command("undo trip") == CommandResult {
      stdout: "R6 #123: changed 2 of 2 pictures, back to the original times\n",
      stderr: errors(["jpg/1.JPG: left alone, since no sidecar gives its capture time"]),
    }

    expect snapshot().has(names.journal)
    expect run_command("undo trip").stdout == "no pictures to change\n"
    expect run_command("status trip").stdout.starts_with("R6 #123: 2 pictures, not corrected\n")

    write_sidecar("1", "09:00:00.5")
    expected["1.xmp"] = snapshot()["1.xmp"]
    move_path("jpg/1.JPG", "1.JPG")
    if each(false, true) { trip.backdate("1", 9, [".JPG"]) }  // as if it had been copied back

    expect succeed(each("undo trip", "undo trip \"R6 #123\"")) == one_undone
    expect snapshot() == expected
  })
}
