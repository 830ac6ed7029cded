// Reads the NAME=VALUE fields of a note.

// From each name to its value, quotes included.
pub type Fields = Map<[u8], [u8]>

pub type Names = Set<List<u8>>

type Quoting = outside | inside | escaped

table quoting_after(quoting: Quoting, byte: u8) -> Quoting {
  :outside | '"'  => :inside
  :outside | _    => :outside
  :inside  | '"'  => :outside
  :inside  | '\\' => :escaped
  :inside  | _    => :inside
  :escaped | _    => :inside
}

// Returns none if a quote is left open. Two blanks in a row have an empty word between them.
fn split_words(note: [u8]) -> List<[u8]>? {
  var words = List<[u8]>(), start = 0, quoting = Quoting.outside
  for at, byte in note {
    if quoting is :outside and byte is ' ' | '\t' {
      words.push(note[start..at])
      start = at + 1
    }

    quoting = quoting_after(quoting, byte)
  }

  if quoting is not :outside { return none }
  words.push(note[start..])
  words
}

// Whether any note could have a field of this name.
pub fn is_name(name: [u8]) -> Bool {
  not name.is_empty() and not name.any(byte => byte is '=' | '"' | ' ' | '\t')
}

// Returns none if the note has no fields. A name's last mention gives its value.
pub fn fields_of(note: [u8]) -> Fields? {
  claim never panics
  claim terminates

  var fields: Fields = Map()
  for word in try split_words(note) {
    (name, some(value)) = word.cut('=') else continue
    if not name.is_empty() and not name.has('"') { fields[name] = value }
  }

  if fields.is_empty() { none } else { fields }
}
