// The words that the page suggests. Each still reads properly when a name has been left blank.
import ./appointment { Details }
import ./line { Line }

pub fn or_else(text: Str, fallback: Str) -> Text {
  if text.is_blank() { fallback } else { text.trim() }
}

pub fn introduction(details: Details, line: Line) -> Text {
  name = if details.adviser.is_blank() { "" } else { "{details.adviser.trim()}, " }
  venue = if details.venue.is_blank() { "" } else { " at {details.venue.trim()}" }
  client = or_else(details.client, "a client")
  "Hello, I’m {name}an adviser{venue}, and I have {client} here with me. "
    + "{story_so_far(line)}May I take your name and department?"
}

// Tells a new official how the call came to them.
fn story_so_far(line: Line) -> Text {
  if line.officials.size < 2 { return "" }
  previous = line.officials[line.officials.size - 2]
  who = or_else(previous.name, "a colleague of yours")
  "We were speaking to {who} earlier. "
}

pub fn request_for_consent(details: Details) -> Text {
  client = or_else(details.client, "My client")
  "{client} would like me to speak for them. Shall I pass the phone over for your security questions?"
}

pub fn words_of_consent(details: Details) -> Text {
  "I give permission for {or_else(details.adviser, "my adviser")} to speak for me on this call."
}

const phonetic_alphabet: List<Text> = [
  "Alpha", "Bravo", "Charlie", "Delta", "Echo", "Foxtrot", "Golf", "Hotel", "India", "Juliet",
  "Kilo", "Lima", "Mike", "November", "Oscar", "Papa", "Quebec", "Romeo", "Sierra", "Tango",
  "Uniform", "Victor", "Whiskey", "X-ray", "Yankee", "Zulu",
]

// Spells out a code of capitals and digits for a bad line. Anything else needs no spelling.
pub fn spelled_out(code: Str) -> Text? {
  is_code = code.bytes.all(c => c is 'A'..='Z' | '0'..='9' | ' ')
    and code.bytes.any(c => c is 'A'..='Z')
    and code.bytes.any(c => c.is_digit())
  if not is_code { return none }
  code.words().list().map(word => word.bytes.map(spoken).join(" ")).join(" · ")
}

fn spoken(c: u8) -> Text {
  if c.is_digit() { "{Char(c)}" } else { phonetic_alphabet[c - 'A'] }
}

expect spelled_out("AZ4 7TL") == "Alpha Zulu 4 · 7 Tango Lima"
expect spelled_out("14 March 1961") is none
expect spelled_out("1961") is none

expect introduction(Details {}, Line())
  == "Hello, I’m an adviser, and I have a client here with me. May I take your name and department?"
