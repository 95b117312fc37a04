// How names are printed, and which files a list of printed names means.
import printf

// Names come from files that other people's software wrote, so they can't be trusted on a terminal.
pub fn printable(text: Str) -> Text { printf.replace_control_chars(text).replace("\n", " ") }

// A file goes by its own name, and by the one that's printed for it.
pub fn is_named_in(file: Str, names: Set<Text>) -> Bool {
  names.has(file) or names.has(printable(file))
}

// The names that none of the files goes by, each once and in their order.
pub fn unmatched(names: [Text], files: [Text]) -> List<Text> {
  known = Set.of(files + files.map(file => printable(file)))
  Set.of(names).keys().filter(name => not known.has(name))
}

expect unmatched(["z", "a", "b", "z", "A"], ["a", "dir/b"]) == ["z", "b", "A"]
expect unmatched(["a\tb", "a\u{FFFD}b", "a\nb"], ["a\tb"]) == ["a\nb"]
