// A scout's name. Everyone sees it, so it mustn't be able to pass for a number or a message.

pub const max_name_size = 16

pub type Name = Text where is_name(it)

fn is_name(text: Str) -> Bool {
  1 <= text.size <= max_name_size
    and text.bytes[0] is 'a'..='z'
    and text.bytes.all(byte => byte is 'a'..='z' | '0'..='9' | '_')
}

pub fn parse_name(line: [u8]) -> Name? { Name.of((try line.utf8()).trim().lower_ascii()) }

expect parse_name(" Ann_2 ") == "ann_2"
expect parse_name("a".repeat(16)) is not none

test "a name is one short word that begins with a letter" {
  expect parse_name(each("", "7up", "ann bo", "é", "a\rb", "abcdefghijklmnopq")) is none
}
