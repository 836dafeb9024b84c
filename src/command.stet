// Parses the lines that players type. Case and extra spaces don't matter.

pub const max_name_size = 12

// Others see a name, so it can't hold anything that would pass for the server's own words.
pub type Name = Text where is_name(it)

fn is_name(text: Str) -> Bool {
  1 <= text.size <= max_name_size and text.bytes.all(byte => byte is 'a'..='z' | '0'..='9')
}

pub fn parse_name(line: Str) -> Name? { Name.of(line.trim().lower_ascii()) }

pub type Command = help | quit

pub fn parse(line: Str) -> Command? {
  lowered = line.lower_ascii()
  match lowered.words().list() {
    ["help"] => :help
    ["quit"] => :quit
    else => none
  }
}

pub const help = """
  Commands:
    help         show this list
    quit         disconnect
  """

expect parse_name(" Ann2 ") == "ann2"
expect parse_name(each("", "ann lee", "änn", "a\rb", "thirteenchars")) is none
expect parse("  QUIT ") == :quit
expect parse(each("", "quit now", "sew")) is none
