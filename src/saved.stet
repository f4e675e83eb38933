// What the file of kept results holds: the results, and all that they depend on.
import bytes { Bytes }
import sha256
import ./contents { Contents }
import ./kept { Kept }

// The settings that can change a result. The first two are as they were written.
pub data Settings {
  python: Text?,
  tests: List<Text>,
  pytest: Bool,
  test_time: Duration,
  memory: Int,
  hash_seed: u32,
}

pub data Saved { settings: Settings, contents: Contents, kept: Kept }
pub Saved is Bytes { is_saved = true }

// Returns the first of these settings that `other` doesn't share, in the user's words.
pub fn Settings.first_not_in(self, other: Settings) -> Text? {
  claim (result is none) == (self == other)

  if @python != other.python {
    if @python is some(program) { "--python {program}" } else { "no --python" }
  } else if @tests != other.tests {
    if @tests.is_empty() { "no --tests" } else { "--tests {@tests.join(" --tests ")}" }
  } else if @pytest != other.pytest {
    if @pytest { "--pytest" } else { "no --pytest" }
  } else if @test_time != other.test_time {
    "--test-time {@test_time}"
  } else if @memory != other.memory {
    "--memory {@memory}"
  } else if @hash_seed != other.hash_seed {
    "the hash seed PYTHONHASHSEED={@hash_seed}"
  } else {
    none
  }
}

// A file starts with this, and then has the digest of the rest, which shows any damage.
pub const heading = "break-it results\n"
const digest_size = 32

pub fn Saved.encode(self) -> List<u8> {
  body = bytes.encode(self)
  concat([heading, sha256.sha256(body), body])
}

pub fn decode(file: [u8]) -> Saved? {
  rest = try file.strip_prefix(heading)
  if rest.size < digest_size { return none }
  body = rest[digest_size..]
  if sha256.sha256(body)[..] != rest[..digest_size] { return none }
  bytes.try_decode<Saved>(body)
}
