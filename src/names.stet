// The names that the user chooses. Each ends up in a path inside the store, so its type rules out
// anything that could lead somewhere else.

pub type Client = Text
  where is_client_name(it),
    "a client's name has only letters, digits, '.', '-' and '_', and begins with a letter or a digit"

pub fn is_client_name(name: Str) -> Bool {
  first = name.bytes.first() else return false
  is_word_byte(first) and name.bytes.all(byte => is_word_byte(byte) or byte is '.' | '-' | '_')
}

// Bytes beyond ASCII count as letters, so that a name can be written in any script.
fn is_word_byte(byte: u8) -> Bool { byte.is_letter() or byte.is_digit() or byte >= 0x80 }

expect is_client_name("acme") and is_client_name("3m.co_uk-2") and is_client_name("Müller")
expect not is_client_name(each("", ".", "..", "../defaults", "a/b", "-x", "a b", "a\n"))
