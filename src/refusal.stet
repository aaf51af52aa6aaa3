// A mistake in one of the user's files. The caller knows which file it is.
pub data Refusal { line: Int? = none, message: Text }

// Returns the message after the file's name and the line, as compilers do.
pub fn Refusal.in_file(self, file_name: Str) -> Text {
  if @line is some(line) { "{file_name}:{line}: {@message}" } else { "{file_name}: {@message}" }
}
