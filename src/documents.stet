// Documents are the files that people write in, or that their editors leave, while they pair.

const endings: List<Text> = [".md", ".rst", ".swp", "~"]

// Only a plain file with such a name is a document.
pub fn has_ending(path: Str) -> Bool { endings.any(ending => path.ends_with(ending)) }
