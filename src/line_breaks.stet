// What breaks a name, an address or an option's text into lines: LF, CR or CR LF.

const characters = ascii_set("\r\n")

pub fn occur_in(text: Str) -> Bool { text.find_in(characters) is not none }

// The lines as they were typed, with their spaces. Empty ones are left out.
pub fn split(text: Str) -> List<Str> {
  from text

  text.split_in(characters).filter(line => not line.is_empty())
}
