// Parses the lines of the protocol, which README.md describes.
import ./refusal { Refusal }

pub type Command = hello(token: Text) | join

pub fn parse_command(line: [u8]) -> Command {
  match words_of(line) {
    ["HELLO", token] => :hello(token)
    ["JOIN"] => :join
    else => fail Refusal.malformed
  }
}

fn words_of(line: [u8]) -> List<Str> { (line.utf8() else fail Refusal.malformed).words().list() }
