// Runs a Python project's tests, each in a process and a temporary folder of its own.
import exec
import io
import json { Json }
import system
import tasks
import unix
import ./changes { Line }
import ./copies
import ./ledger { Outcome }
import ./project { Project }
import ./suite { Loads, Reply, Request, Suite, Trouble }
import ./tokens

const helpers = embed "python/"

// How each run's file of trouble starts, with room for another reason. python/break_it_trouble.py
// has the rest.
const not_begun = "it ended before the test began".pad_end(200)

pub data Python {
  interpreter: Setting,
  uses_pytest: Bool,
  work_folder: Path,
  project: Project,
  // The project's real path. It's text and not a Path, so nothing here can open it.
  original: Text,
  // For each process. A loop that never ends may also fill the memory before it's stopped.
  max_memory: Int,
  // Whether the kernel keeps each run from changing the original. A run that can't have that fails.
  is_fenced: Bool = true,
  // The test files, if each run is to say which of them it loaded, and which documents it used.
  watched_files: Set<Text> = Set(),
}

// What python/break_it_runner.py writes.
data Answer is Json { status: Status, reason: Text = "", tests: List<Text> = [] }
type Status = passed | failed | skipped

pub Python is Suite {
  fn ask(self, request: Request, limit: Duration) -> Suite.ask {
    claim before Python.ask_in(_, _, asked, allowed) { asked == request and allowed == limit }
    claim if result is :replied(reply) {
      any Python.ask_in returned given { identical(given, reply) }
    }

    :replied(
      copies.with_folder_in(@work_folder, folder => @ask_in(folder, request, limit))
    ) catch e {
      :failed(match e {
        Trouble(trouble) => trouble
        io.Error(cause) => if tasks.is_canceled() { :interrupted } else { :broken("{cause}") }
      })
    }
  }
}

// Returns why this machine can't fence the runs in, or none if it can.
pub fn Python.try_fence(self, limit: Duration) -> Text? {
  outcome = copies.with_folder_in(@work_folder, folder => {
    top = set_up(folder)
    ending = @run_process(runner_arguments(exec.path_argument(folder)) + ["--try-fence"], limit)
    outcome_of(ending, read_answer(top))
  })

  match outcome {
    :passed => none
    :failed(reason) => reason
    else => "trying it took too long"
  }
}

fn Python.ask_in(self, folder: Path, request: Request, limit: Duration) -> Reply {
  // The copy is of this project, with the request's change and no other.
  claim copies.fill.calls.size <= 1
  claim before copies.fill(_, copied, change) {
    copied == @project and match request {
      :run(_, asked) => change == asked
      :list(_) | :trace(_) => change is none
    }
  }

  // The process starts once the copy is whole, and is told what the request asks for.
  claim before Python.run_process(_, arguments, allowed) {
    copies.fill returned _
      and allowed == limit
      and any Python.arguments(_, _, asked) returned given {
        asked == request and given == arguments
      }
  }

  // The reply is about that process.
  claim if succeeds {
    (any Python.run_process returned ending {
      any outcome_of(judged, _) returned outcome { judged == ending and outcome == result.outcome }
    }) and any parse_trace(_, _) returned lines { identical(lines, result.lines) }
  }

  top = set_up(folder)
  top.make_folders(@copy_name(), durable: false)
  change = if request is :run(_, planted) { planted } else { none }
  copies.fill(top.subfolder(@copy_name()), @project, change)

  started = Clock.monotonic()
  ending = @run_process(@arguments(exec.path_argument(folder), request), limit)
  took = Clock.monotonic() - started

  // Until the interpreter has been seen to work, it may just not be a Python.
  has_worked = @is_fenced or request is not :list(_)
  trouble = read_if_written(top, "trouble").trim().utf8_lossy()
  if has_worked and ending is not :timed_out and not trouble.is_empty() {
    fail Trouble.broken("a run failed with {@interpreter}: {trouble}")
  }

  answer = read_answer(top)
  outcome = outcome_of(ending, answer)
  names = if outcome is :passed and answer is some(given) { given.tests } else { [] }
  lines = parse_trace(@project, read_if_written(top, "trace"))
  loads = parse_loads(@watched_files, read_if_written(top, "loads"))
  Reply { outcome, took, names, lines, loads }
}

// Gives a run's folder what the runner needs.
fn set_up(folder: Path) -> io.Folder {
  top = io.Folder.open_to_edit(folder)
  for name in ["helpers", "tmp"] { top.make_folders(name, durable: false) }
  for (name, bytes) in helpers { top.save("helpers/{name}", bytes, durable: false) }
  top.save("trouble", not_begun, durable: false)
  top
}

fn runner_arguments(folder: Str) -> List<Text> {
  [
    "-B",
    "{folder}/helpers/break_it_runner.py",
    "--scratch={folder}/tmp",
    "--answer={folder}/answer",
  ]
}

// The copy keeps the original's name, since the top folder may itself be a package.
fn Python.copy_name(self) -> Text { "copy/{project.file_name(@original)}" }

fn Python.arguments(self, folder: Str, request: Request) -> List<Text> {
  claim match request {
    :list(file) => result.has("--file={file}")
    :trace(test) | :run(test, _) =>
      result.has("--file={test.file}") and result.has("--test={test.name}")
  }

  claim result.has("--original={@original}") and (result.has("--fence") or not @is_fenced)

  var arguments = runner_arguments(folder)
  arguments.append(["--copy={folder}/{@copy_name()}", "--original={@original}"])
  if @is_fenced { arguments.push("--fence") }
  if @uses_pytest { arguments.push("--pytest") }
  if not @watched_files.is_empty() { arguments.push("--loads={folder}/loads") }
  arguments.append(match request {
    :list(file) => ["--file={file}"]
    :trace(test) => ["--file={test.file}", "--test={test.name}", "--trace={folder}/trace"]
    :run(test, _) => ["--file={test.file}", "--test={test.name}"]
  })

  arguments
}

// Nothing that the process starts outlives this call.
fn Python.run_process(self, arguments: [Text], limit: Duration) -> exec.StopResult {
  options = exec.Start {
    group: :tree(0s),
    limits: [memory_limit(@max_memory)],
    settings: [exec.EnvVar { name: "PYTHONHASHSEED", value: hash_seed() }],
  }

  child = match exec.start(exec.any_program(@interpreter, arguments), options) {
    :started(started) => started
    :not_runnable => fail Trouble.broken("can't run {@interpreter}: it isn't a program")
    :failed(_) if tasks.is_canceled() => fail Trouble.interrupted
    :failed(cause) => fail Trouble.broken("can't run {@interpreter}: {cause}")
  }

  var ending = tasks.limit_waits(limit, () => exec.wait_for_end(child))

  // It may have exited in time, while this program was busy with another run's files.
  if ending is :timed_out and exec.stop(child, :kill, 0s) is :exited(code) {
    ending = :exited(code)
  }

  // The whole command's deadline also ends that wait, and mustn't be taken for an endless loop.
  if tasks.is_canceled() { fail Trouble.interrupted }
  ending
}

// All runs share one, since a test's name may depend on the order of a set. Python's is a u32.
pub fn hash_seed() -> Setting {
  given = Env.get("PYTHONHASHSEED") else return "0"
  if given.to_int() is some(number) and u32.of(number) is not none { given } else { "0" }
}

// A lower limit that this program was started with still applies, since it can't be raised.
fn memory_limit(wanted: Int) -> exec.ResourceLimit {
  bytes = match Process.resource_limit(:heap) {
    :ok(inherited, _) => min(wanted, inherited)
    :failed(cause) => fail Trouble.broken("can't read the limit on memory: {cause}")
  }

  exec.ResourceLimit { resource: :heap, soft: bytes, hard: bytes }
}

fn read_answer(top: io.Folder) -> Answer? {
  json.try_decode<Answer>(read_if_written(top, "answer").utf8_lossy())
}

fn read_if_written(top: io.Folder, name: Str) -> List<u8> {
  top.read(name) catch io.Error { reason: :missing, .. } { [] }
}

fn outcome_of(ending: exec.StopResult, answer: Answer?) -> Outcome {
  // A test hasn't passed unless it said so, and its process then ended well.
  claim (result is :passed) == (ending is :exited(0) and answer?.status is some(:passed))

  match (ending, answer) {
    (:exited(0), some(given)) => match given.status {
      :passed => :passed
      :failed => :failed(given.reason)
      :skipped => :skipped
    }
    (:exited(code), _) => :failed("it exited early, with code {code}")
    (:killed(signal), _) => :failed("it was killed by signal {signal}")
    (:timed_out, _) => :timed_out
    (:gone, _) => panic("a child is only waited for once")
  }
}

// python/break_it_trace.py describes the records. Those of files that the test made are left out.
fn parse_trace(project: Project, trace: [u8]) -> Set<Line> {
  var positions = Map<List<u8>, Size>()
  for index, file in project.files { positions[system.raw_name_bytes(file.path)] = index }

  var lines = Set<Line>()
  var whole_files = Set<Size>()
  for record in trace.split(0) {
    match record.cut(' ') {
      ("*", some("")) => for file in 0..project.files.size { whole_files.add(file) }
      ("*", some(path)) => whole_files.add(positions.get(path) else continue)
      (digits, some(path)) => {
        file = positions.get(path) else continue
        number = Size.of(digits.to_int() else continue) else continue
        lines.add(Line { file, number })
      }
      (_, none) => {}
    }
  }

  for file in whole_files {
    if not project.files[file].path.ends_with(".py") { continue }
    for number in 1..=tokens.line_starts(project.files[file].bytes).size {
      lines.add(Line { file, number })
    }
  }

  lines
}

// `note_loads` in python/break_it_trace.py and python/break_it_documents.py describe the records.
fn parse_loads(watched_files: Set<Text>, log: [u8]) -> Loads {
  var loads = Loads {}, documents = Set<Text>()
  for record in log.split(0) {
    if record.strip_prefix("? ") is some(used) { documents.add(system.decode_file_name(used)) }
    path = system.decode_file_name(record.strip_prefix("* ") else continue)
    if path.is_empty() { loads.is_unseen = true }
    if watched_files.has(path) { loads.files.add(path) }
  }

  Loads { ..loads, documents }
}
