// Parses a line into a request. Commands and names may be typed in either case.
import ./names { Name }
import ./refusal { Refusal }

table Verb | arguments: Str | purpose: Str {
  new      | "chain"        | "start a chain, and open it"
  help     | ""             | "list the commands"
  quit     | ""             | "hang up"
}

pub type Request = new(Name) | help | quit

// Returns the token, if the line is a LOGIN.
pub fn parse_login(line: [u8]) -> Text? {
  [verb, token] = (try line.utf8()).words().list() else return none
  if verb.equals_no_case_ascii("login") { token } else { none }
}

pub fn parse(line: Str) -> Request {
  words = line.words().list()
  verb = Verb.from_name((words.first() else "").lower_ascii())
    else fail Refusal(:unknown, "HELP lists the commands")

  match (verb, words[1..]) {
    (:new, [chain]) => :new(parse_name(chain))
    (:help, []) => :help
    (:quit, []) => :quit
    else => fail Refusal(:usage, verb.usage())
  }
}

fn Verb.usage(self) -> Text { "{@name.upper_ascii()} {@arguments}".trim_end() }

pub fn help() -> List<Text> {
  Verb.all.map(verb => "{verb.usage().pad_end(52)}{verb.purpose}")
}

fn parse_name(word: Str) -> Name {
  Name.of(word.lower_ascii()) else fail Refusal(:bad, "a name is 1 to 64 of a-z, 0-9 and -")
}
