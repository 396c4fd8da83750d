// Two folders whose pictures name no camera, and whose raw files are hard links to one file.
import file_details
import server/scenarios { main_host, remove_file, run_command }
import ./trip { expect_refusal, expect_time, shoot, snapshot, succeed, with_tool }

type Folder = a | b
type Hour = Int where 10 <= it <= 11

type Step = correct(Folder, Hour) | correct_both(Hour, Hour) | undo(Folder) | undo_both

type Steps = List<Step> where it.size <= 4

fn true_time(hour: Int) -> Text { "2026-07-14T{hour}:00Z" }

// Returns the command, and the hour that it asks for in each folder.
fn Step.request(self, hours: [Int?; 2]) -> (Text, [Int?; 2]) {
  var wanted = hours
  match self {
    :correct(folder, hour) => {
      wanted[Int(folder)] = hour
      ("apply trip {folder.name}/A={true_time(hour)}", wanted)
    }
    :correct_both(a, b) => ("apply trip a/A={true_time(a)} b/A={true_time(b)}", [a, b])
    :undo(folder) => {
      wanted[Int(folder)] = none
      ("undo trip \"unnamed camera in ./{folder.name}/\"", wanted)
    }
    :undo_both => ("undo trip", [none, none])
  }
}

test "a command is refused just when it would need one file to have two times" (steps: Steps)
    with scenarios {
  set_time_limit(300s)
  with_tool(() => {
    for folder in Folder.all { shoot("{folder.name}/A", "", "2026-07-14T09:00:00") }
    remove_file("trip/b/A.CR3")
    main_host().run_function(() => {
      file_details.make_hard_link("trip/a/A.CR3", "trip/b/A.CR3") catch e { panic("{e}") }
    })

    untouched = snapshot()
    var hours: [Int?; 2] = [none, none]
    for step in steps + [Step.undo_both] {
      (command, wanted) = step.request(hours)
      if wanted[0] == wanted[1] {
        _ = succeed(command)
        hours = wanted
      } else {
        expect_refusal(
          command,
          "a/A.CR3 and b/A.CR3 are hard links to one file, which can't have two times",
        )
      }

      if hours[0] is some(hour) {
        for folder in Folder.all { expect_time("{folder.name}/A", true_time(hour)) }
      } else {
        expect snapshot() == untouched
      }
    }
  })
}
