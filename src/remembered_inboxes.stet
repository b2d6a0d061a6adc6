// The inboxes that an archive has been used with. A file's station is the first folder on its path,
// so an inbox that's a level too high or too low would publish it as another station's.
import io
import json { Json }
import system
import ./integrity { Damaged }
import ./pathnames
import ./saving { Saver }

const file_name = "inboxes.json"

// Each is an absolute path, with links resolved.
data Remembered { inboxes: List<Text> }

Remembered is Json { is_saved = true }

pub data Nested { remembered: Text }

pub Nested is Shown {
  fn text(self) -> LogLine {
    "INBOX holds {@remembered} or lies inside it, and OUT remembers that as an inbox"
  }
}

// Fails if the inbox at this real path is nested with a remembered one. Returns those.
pub fn check(out: io.Folder, inbox: Str) -> List<Text> {
  known = read(out)
  for remembered in known {
    // It may have been moved since, and have left a link. One that's out of reach counts as it was.
    now = io.real_path(system.any_path(remembered)) catch _ { remembered }
    if are_nested(now, inbox) { fail Nested { remembered } }
  }

  known
}

pub fn remember(out: io.Folder, inbox: Str) {
  claim if succeeds { check(_, inbox) returned _ }

  var known = check(out, inbox)
  if known.has(inbox) { return }
  known.push(inbox)

  // Nothing is merged or shelved until this is saved, so it always gets a spare.
  saver = Saver { out, loan: :granted }
  saver.save(file_name, "{json.encode(Remembered { inboxes: known })}\n")
}

fn read(out: io.Folder) -> List<Text> {
  saved = out.read(file_name) catch io.Error { reason: :missing, .. } { return [] }
  json.decode_saved<Remembered>(saved).inboxes catch e {
    fail Damaged { path: out.name_of(file_name), why: "{e}" }
  }
}

fn are_nested(one: Str, other: Str) -> Bool {
  one != other and (pathnames.is_within(one, other) or pathnames.is_within(other, one))
}
