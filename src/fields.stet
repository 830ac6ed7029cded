// Reads the NAME=VALUE fields of a note.
import ./log { space_or_tab }

// From each name to its value, quotes included.
pub type Fields = Map<[u8], [u8]>

pub type Names = Set<List<u8>>

type Quoting = outside | inside | escaped

table quoting_after(quoting: Quoting, byte: u8) -> Quoting {
  :outside | '"'  => :inside
  :outside | _    => :outside
  :inside  | '"'  => :outside
  :inside  | '\\' => :escaped
  :inside  | _    => :inside
  :escaped | _    => :inside
}

const not_in_names = ascii_set("=\" \t")

// Whether any note could have a field of this name.
pub fn is_name(name: [u8]) -> Bool { not name.is_empty() and name.find_in(not_in_names) is none }

fn starts_with_field(text: [u8]) -> Bool {
  text.find_in(not_in_names) is some(end) and end > 0 and text[end] == '='
}

// Cuts a note before each word that's a field. Returns none if a quote is left open.
fn split_before_fields(note: [u8]) -> List<[u8]>? {
  var parts = List<[u8]>(), start = 0, quoting = Quoting.outside
  for at, byte in note {
    if quoting is :outside and space_or_tab.has(byte) and starts_with_field(note[at + 1..]) {
      parts.push(note[start..at])
      start = at + 1
    }

    quoting = quoting_after(quoting, byte)
  }

  if quoting is not :outside { return none }
  parts.push(note[start..])
  parts
}

// Returns none if the note has no fields. A value runs on to the next field, and a name's last
// mention gives its value.
pub fn fields_of(note: [u8]) -> Fields? {
  claim never panics
  claim terminates

  var fields: Fields = Map()
  for part in try split_before_fields(note) {
    (name, some(value)) = part.trim_chars(space_or_tab).cut('=') else continue
    if is_name(name) { fields[name] = value }
  }

  if fields.is_empty() { none } else { fields }
}
