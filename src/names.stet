// The names that the user chooses. Each ends up in a path inside the store, so its type rules out
// anything that could lead somewhere else.
import system

pub type Client = Text
  where is_client_name(it),
    "a client's name has only letters, digits, '.', '-' and '_', and begins with a letter or a digit"

pub fn is_client_name(name: Str) -> Bool {
  first = name.bytes.first() else return false
  is_word_byte(first) and name.bytes.all(byte => is_word_byte(byte) or byte is '.' | '-' | '_')
}

// Bytes beyond ASCII count as letters, so that a name can be written in any script.
fn is_word_byte(byte: u8) -> Bool { byte.is_letter() or byte.is_digit() or byte >= 0x80 }

expect is_client_name("acme") and is_client_name("3m.co_uk-2") and is_client_name("Müller")
expect not is_client_name(each("", ".", "..", "../defaults", "a/b", "-x", "a b", "a\n"))

// The absolute path of a settings file.
pub type Managed = Text where is_plain_path(it)

pub fn is_plain_path(path: Str) -> Bool {
  below_root = path.strip_prefix("/") else return false
  not path.has(0) and below_root.split('/').all(name => name is not "" | "." | "..")
}

expect is_plain_path("/home/ann/.gitconfig") and is_plain_path("/a b/..c")
expect not is_plain_path(each("", "/", "a/b", "/a/", "/a//b", "/a/./b", "/a/../../defaults/b"))

pub fn folder_of(path: Str) -> Text {
  (folder, some(_)) = path.cut_last('/') else return "."
  if folder.is_empty() { "/" } else { folder }
}

pub fn file_name_of(path: Str) -> Text { path.cut_last('/').1 else path }

pub fn join(folder: Str, name: Str) -> Text { "{folder.trim_suffix("/")}/{name}" }

expect ["/a/b/c", "/a", "a"].map(path => folder_of(path)) == ["/a/b", "/", "."]
expect ["/a/b/c", "/a", "a"].map(path => file_name_of(path)) == ["c", "a", "a"]
expect join("/", "a") == "/a" and join("/a", "b") == "/a/b"

// The user chooses which files are managed, and they can be anywhere.
pub fn on_disk(path: Str) -> Path { system.any_path(path) }
