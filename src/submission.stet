// Reads what an analyst has sent on one line.
import json { Json }
import ./request { Request }
import ./set_request { SetRequest }

pub type Submission = table(Request) | set(SetRequest)

// Fails with a Refusal.
pub fn decode(line: [u8]) -> Submission {
  // A line that's been read as a valid table or set is never refused.
  claim every request.decode(_) returned table { succeeds and result == :table(table) }
  claim every set_request.decode(_) returned set { succeeds and result == :set(set) }
  claim if succeeds {
    request.decode(line) returned _ or set_request.decode(line) returned _
  }

  if has_parts(line) { :set(set_request.decode(line)) } else { :table(request.decode(line)) }
}

data AnyObject is Json { parts: json.RawJson? = none }

// Whether a line is meant as a set, even if it isn't a valid one. If so, it's JSON.
fn has_parts(line: [u8]) -> Bool {
  // This saves reading a table twice. Unless one of its letters is escaped, the name is in the
  // line.
  if not [`"parts"`, `\u006`, `\u007`].any(sign => line.contains(sign)) { return false }

  sent = json.decode<AnyObject>(line) catch _ { return false }
  sent.parts is not none
}
