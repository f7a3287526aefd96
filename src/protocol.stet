// The commands that a player can type.

pub type Command = look | status | mills | help | who | quit

pub const help = """
  look            the map
  status          a count of the colony
  mills           the mills that are turning, and how long their ants can last
  who             the scouts who are here
  help            this page
  quit            leave
  """

pub fn parse(line: [u8]) -> Command? {
  text = (try line.utf8()).lower_ascii()
  match text.words().list() {
    ["look"] | ["l"] => :look
    ["status"] => :status
    ["mills"] => :mills
    ["help"] => :help
    ["who"] => :who
    ["quit"] => :quit
    else => none
  }
}

expect parse("  WHO ") == :who
expect parse("who else") is none
