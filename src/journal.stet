// Takes down what the survey and the trials find, as they find it, so that it can be saved at any
// moment.
import ./kept { Finding, Kept }

pub shared port Journal = Notebook { note, snapshot }

// Unless results are to be kept, nothing is taken down.
default Journal = Notebook.closed()

pub type Notebook { is_open: Bool, kept: Kept, paths: List<Text> }

pub fn Notebook.closed() -> Notebook { Notebook { is_open: false, kept: Kept.new(), paths: [] } }

// `paths` are those of the project's files, by position.
pub fn Notebook.open(take kept: Kept, take paths: List<Text>) -> Notebook {
  Notebook { is_open: true, kept, paths }
}

fn Notebook.note(edit self, finding: Finding) {
  if @is_open { @kept.note(finding, @paths) }
}

fn Notebook.snapshot(self) -> Kept { @kept }
