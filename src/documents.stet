// Documents are the files that people write in, or that their editors leave, while they pair.
import ./project { Project }

const endings: List<Text> = [".md", ".rst", ".swp", "~"]

// Only a plain file with such a name is a document.
pub fn has_ending(path: Str) -> Bool { endings.any(ending => path.ends_with(ending)) }

// Whether the project mentions the ending of one of these paths, as it would in order to read a
// document by its name or by a pattern. Documents and the likes of .gitignore don't count.
pub fn is_any_ending_mentioned(paths: [Text], client: Project) -> Bool {
  endings.any(ending => paths.any(path => path.ends_with(ending)) and mentions(client, ending))
}

fn mentions(client: Project, ending: Str) -> Bool {
  client.links.any(link => link.target.ends_with(ending)) or client.files.any(file => {
    not (has_ending(file.path) or file.path.ends_with("ignore")) and file.bytes.contains(ending)
  })
}
