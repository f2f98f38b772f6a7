// Reads what a player types.

pub type Command = help | gardens | quit

// Returns none if the line isn't a command. Case and extra spaces don't matter.
pub fn parse(line: [u8]) -> Command? {
  text = (try line.utf8()).lower_ascii()
  match text.words().list() {
    ["help"] => :help
    ["gardens"] => :gardens
    ["quit"] => :quit
    else => none
  }
}
