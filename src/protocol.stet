// What's said on the control socket. A client sends one line of JSON, and gets one line back.
import json { Json }
import ./chore { Definition }
import ./schedule { Name }

pub type Request =
  | add(Entry)
  | replace(Entry)
  | remove(Named)
  | run(Named)
  | status
  | late
  | show(Named)

pub data Entry { name: Name, chore: Definition }
pub data Named { name: Name }

pub Request is Json { tag = :member("request") }

// `text` is for the user to read. If `ok` is false, it says why the request was refused.
pub data Reply { ok: Bool, text: Text }

pub Reply is Json

pub fn done(text: Str) -> Reply { Reply { ok: true, text } }
pub fn refused(reason: Str) -> Reply { Reply { ok: false, text: reason } }
