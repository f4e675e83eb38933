// Reads and saves the file that --keep names.
import file_details
import io
import tasks
import ./contents { Contents }
import ./documents
import ./journal { Journal }
import ./kept { Kept }
import ./messages
import ./project { Project }
import ./saved { Saved, Settings }

// The file, with the project and the settings that this command's results are for.
pub data KeepFile { path: Path, root: Path, settings: Settings, contents: Contents }

// Why the file can't be used.
pub data Unusable { message: Text }

fn KeepFile.unusable(self, reason: Str) -> Unusable {
  Unusable { message: "can't keep results in {@path}: {reason}" }
}

// Returns the results that still stand.
pub fn KeepFile.load(self, client: Project) -> Kept {
  claim never uses files except [files.read]

  // Other settings are refused. Nothing is used if more than test files and documents has changed,
  // and otherwise nothing that those test files may affect, or that used one of those documents.
  claim if succeeds {
    any KeepFile.read returned found {
      if found is some(earlier) {
        earlier.settings == @settings and match @contents.difference_from(earlier.contents) {
          :only_tests(edited) => result.is_unaffected_by(edited)
            and result.has_no_user_of(@contents.documents_revised_since(earlier.contents))
          :other(_) => identical(result, Kept.new())
        }
      } else {
        identical(result, Kept.new())
      }
    }
  }

  earlier = (@read(client) catch io.Error(cause) { fail @unusable("{cause.reason}") })
    else return Kept.new()

  if earlier.settings.first_not_in(@settings) is some(setting) {
    fail @unusable("it was made with {setting}, so use that again, or delete it to start afresh")
  }

  match @contents.difference_from(earlier.contents) {
    :only_tests(edited) => {
      // No test can have loaded a file that's new, but those in its folder will load these unasked.
      unasked: List<Str> = if @settings.pytest {
        ["__init__.py", "conftest.py"]
      } else {
        ["__init__.py"]
      }

      var standing = earlier.kept
      standing.forget(earlier.contents.with_all_under_new(unasked, edited))

      // A test that reads a document may not do the same once that has been edited.
      revised = @contents.documents_revised_since(earlier.contents)
      standing.forget_users_of(revised, documents.is_any_ending_mentioned(revised.keys(), client))
      standing
    }
    :other(path) => {
      messages.say("forgot all the kept results, since {path} differs")
      Kept.new()
    }
  }
}

// Returns none if the file is missing or empty.
fn KeepFile.read(self, client: Project) -> Saved? {
  if @is_inside_project() or @is_entry_of(client) { fail @unusable("it's inside the project") }

  stat = try io.stat(@path)
  if stat.kind is not :file { fail @unusable("it isn't a plain file") }
  if stat.size == 0 { return none }

  // A file that's named by mistake may be huge.
  file = io.open(@path)
  if file.read_exact(0, saved.heading.size) != saved.heading.bytes {
    fail @unusable("it's damaged, or isn't one of this program's")
  }

  saved.decode(file.read_all()) else fail @unusable("it's damaged")
}

// `is_within` doesn't follow a link to a file that's yet to be made, but a save does.
fn KeepFile.is_inside_project(self) -> Bool {
  io.is_within(@path, @root) or io.is_within(file_details.resolve_link(@path), @root)
}

// Whether it's a hard link to one of the project's files, whose count of links a save would change,
// or is itself a link that lies in the project and leads out.
fn KeepFile.is_entry_of(self, client: Project) -> Bool {
  own = [true, false].filter_map(follow => file_details.metadata(@path, follow))
  top = io.Folder.open_to_read(@root)
  (client.files.map(file => file.path) + client.left_out).any(path => {
    top.stat(path) is some(entry)
      and own.any(each => each.device == entry.device and each.inode == entry.inode)
  })
}

// A command that's killed may lose 10 s of results. The rest of that is for a slow disk or machine.
const time_between_saves = 2s

// Saves the journal before, during and after `work`. If the first save fails, `work` isn't begun.
// If a later one does, `work` is interrupted, and the reason is returned with its result.
pub fn while_saving<T: Owned, E>(keep: KeepFile?, work: fn() -> T fails E) -> (T, Text?) {
  // Unless it gives a reason, the last save went through.
  claim if succeeds and keep is not none and result.1 is none { last KeepFile.save returned _ }

  file = keep else return (work(), none)
  file.save()

  var midway: Text? = none
  done = tasks.cancel_when_with(edit midway, work, (edit failure) => {
    while failure is none and tasks.sleep(time_between_saves) is :woke {
      failure = file.try_to_save()
    }
  }) catch e {
    if file.try_to_save() is some(reason) { messages.say(reason) }
    fail e
  }

  at_end = file.try_to_save()
  (done, midway else at_end)
}

// Returns why it couldn't, if so.
fn KeepFile.try_to_save(self) -> Text? {
  @save() catch Unusable(cause) { return cause.message }
  none
}

// The file is replaced all at once, so it's whole whenever the command is killed. Neither the
// deadline nor a signal stops that.
fn KeepFile.save(self) {
  // Only this file is written, and only just after it was seen to be outside the project.
  claim before io.save(path, _, _) {
    path.bytes == @path.bytes and last KeepFile.is_inside_project returned false
  }

  claim never uses files except [files.read, io.save]
  claim if succeeds { io.save returned _ }

  tasks.uncanceled(forever, () => {
    // A link may have been changed since the last look.
    if @is_inside_project() { fail @unusable("it's inside the project") }
    io.save(
      @path,
      Saved { settings: @settings, contents: @contents, kept: Journal.snapshot() }.encode(),
    )
  }) catch io.Error(cause) {
    fail @unusable("{cause.reason}")
  }
}
