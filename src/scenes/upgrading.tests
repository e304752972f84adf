// Data that an earlier build saved still opens.
import server/scenarios
import ./console { left_over, send, sign_in_and_open, with_files }

with scenarios

// The last build that had no ASSIGN wrote this folder, with elm-road ready to commit.
const saved_before_sharing = embed "../../test/before-sharing/"

test "a chain that was saved before there was ASSIGN is all its lead's" {
  paths = saved_before_sharing.map(((name, _)) => "data/{name}")
  files = List.filled_by(paths.size, at => (paths[at][..], saved_before_sharing[at].1))
  with_files(files, () => {
    sign_in_and_open("desk", "elm-road")
    shown = send("desk", "SHOW")
    expect not shown.contains("ASSIGN") and not shown.contains("private")
    expect left_over(send("desk", "COMMIT 12")) == ["5,000.00", "4,743.50", "300,000.00"]
  })
}
