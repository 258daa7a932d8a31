// Reads the files that are dropped on a box or chosen for it, and says why any weren't taken.

pub table Refusal | message: Str {
  several_files   | "A box takes one file at a time."
  not_text        | "That file isn't text. Save it as CSV in UTF-8."
}

pub type Dropped = taken(Text) | refused(Refusal)

// Returns none if there are no files.
pub fn read_dropped(files: List<File>) -> Dropped? {
  if files.size > 1 { return :refused(:several_files) }
  file = try files.first()
  text = await Files.read_text(file) else return :refused(:not_text)

  // The box shows a lone CR as a line break, so it has to be read as one too.
  :taken(text.replace("\r\n", "\n").replace("\r", "\n"))
}

// Returns the refusals to show after a drop. "That file" means the last one, so that refusal goes
// at the next drop. The other stays until a file is taken, since the box still has none of the
// several.
pub fn refusals_after(dropped: Dropped, shown: [Refusal]) -> List<Refusal> {
  match dropped {
    :taken(_) => []
    :refused(:several_files) => [:several_files]
    :refused(:not_text) => if shown.has(:several_files) {
      [:several_files, :not_text]
    } else {
      [:not_text]
    }
  }
}
