// Has the browser save a spreadsheet. Excel needs the mark at the start to read it as UTF-8.
pub fn save_csv(name: Str, text: Str) {
  Files.download(Files.from_bytes(name, "text/csv", "\u{feff}{text}"))
}
