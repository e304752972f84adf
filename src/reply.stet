// The form of a reply: any number of indented lines, and then one that begins with OK or ERR.
import ./refusal { Refusal }

pub fn ok(summary: Str, details: [Text] = []) -> Text { "{indented(details)}OK {summary}\n" }

pub fn refused(refusal: Refusal) -> Text {
  "{indented(refusal.details)}ERR {refusal.code.name}: {refusal.message}\n"
}

fn indented(lines: [Text]) -> Text { lines.map(line => "  {line}\n").join("") }
