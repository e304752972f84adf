// Types README.md's examples into the server. A block that's marked `pat` or `quin` is typed on
// that connection, and one that's marked `reply` is what the last line gets.
import server/scenarios { power_loss, start }
import ../helpers { is_ok }
import ./console { send, set_clock, with_server, without_commit_times }

with scenarios

const readme: [u8] = embed "../../README.md"

test "README's examples run as shown, from now until their move is near" {
  today = each("2027-03-01T10:00:00Z", "2049-02-28T10:00:00Z")
  text = readme.utf8_lossy()
  tokens = text.words().first_where(word => word.starts_with("TOKENS=")) else panic("it has them")
  with_server(() => {
    power_loss()
    start([tokens])
    set_clock(today)

    var unshown: Text? = none, replies_shown = 0
    for at, block in text.split_text("```") {
      if at % 2 == 0 { continue }
      (mark, some(lines)) = block.cut('\n') else panic("a block has lines")
      if mark == "reply" {
        answer = (unshown.take() else "").replace("2049-02-28T", "2027-03-01T")
        expect without_commit_times(answer) == without_commit_times(lines)
        replies_shown += 1
        continue
      }

      // A line is accepted unless README shows its refusal.
      for line in lines.lines() {
        expect is_ok(unshown else "OK ")
        unshown = send(mark, line)
      }
    }

    expect replies_shown > 0 and unshown is none
  })
}
