// The client's test suite, as the rest of the program sees it.
import ./changes { Change, Line }
import ./ledger { Outcome, TestName }

pub type Request =
  | list(file: Text)
  | trace(TestName)  // Runs a test on the unchanged code, and notes the lines that it reaches.
  | run(TestName, Change?)

// The test files that a run loaded. If it started what can't be watched, it may have loaded any.
pub data Loads {
  files: Set<Text> = Set(),
  is_unseen: Bool = false,
  // The documents that it used, and the folders that it listed, each of those with a slash after
  // it. It's none in results that were kept before those were watched.
  documents: Set<Text>? = none,
}

// A file that could be listed counts as having passed.
pub data Reply {
  outcome: Outcome,
  took: Duration,
  names: List<Text> = [],
  lines: Set<Line> = Set(),
  loads: Loads = Loads {},
}

// What a reply says of a file's tests.
pub data Listing { outcome: Outcome, names: List<Text>, loads: Loads = Loads {} }

// Neither of these says anything about a test.
pub type Trouble = interrupted | broken(message: Text)

pub port Suite {
  // Each call gets a new copy of the project, and its process is stopped after `limit`.
  ask(request: Request, limit: Duration) within forever -> replied(Reply) | failed(Trouble)
}

pub fn ask(request: Request, limit: Duration) -> Reply {
  // The request and the reply are passed on as they are.
  claim before Suite.ask(asked, allowed) { asked == request and allowed == limit }
  claim if succeeds {
    any Suite.ask returned :replied(reply) { identical(reply, result) }
  }

  claim if fails Trouble.interrupted {
    Suite.ask returned :failed(:interrupted) | :timed_out | :canceled
  }

  match Suite.ask(request, limit) {
    :replied(reply) => reply
    :failed(trouble) => fail trouble
    :timed_out | :canceled => fail Trouble.interrupted
    :malformed => fail Trouble.broken("a test's result was lost")
  }
}
