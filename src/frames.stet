// The frames that the server sends. Each is one line of JSON.
import json { Json }
import ./publication { PublicTable, Publication }
import ./publish
import ./reasons { Reasons }
import ./request { Request }

type Frame = public(PublicTable) | internal(Reasons) | error(ErrorMessage)
data ErrorMessage { message: Text }
Frame is Json { tag = :member("frame") }

fn Frame.line(self) -> Text { "{json.encode(self)}\n" }

pub fn error_line(message: Str) -> Text {
  claim result.parts('\n').size == 2 and result.parts('\n')[1].is_empty()
  claim json.spells(result.parts('\n')[0], Frame.error(ErrorMessage { message }))

  Frame.error(ErrorMessage { message }).line()
}

pub fn answer(request: Request) -> Text {
  // The reply is two lines, which any JSON reader takes for the public table and for its reasons.
  claim result.parts('\n').size == 3 and result.parts('\n')[2].is_empty()
  claim if publish.publish(request) returns made {
    json.spells(result.parts('\n')[0], Frame.public(made.public))
      and json.spells(result.parts('\n')[1], Frame.internal(made.internal))
  }

  frames_for(publish.publish(request))
}

pub fn frames_for(take table: Publication) -> Text {
  claim result.parts('\n').size == 3 and result.parts('\n')[2].is_empty()
  claim json.spells(result.parts('\n')[0], Frame.public(table.public))
  claim json.spells(result.parts('\n')[1], Frame.internal(table.internal))

  Publication { public, internal } = take table
  Frame.public(public).line() + Frame.internal(internal).line()
}

// Where `publish.reasons_never_show` finds two tables alike, their public frames have the same
// bytes.
pub proof fn reasons_never_show_in_a_frame(a: Request, b: Request) {
  require a.region == b.region, a.title == b.title, a.rows == b.rows, a.columns == b.columns
  require a.percent_of == b.percent_of
  claim if answer(a) returns first and answer(b) returns second {
    if publish.publish(a) returns made_a
        and publish.publish(b) returns made_b
        and publish.look_alike(a, made_a.public, b, made_b.public) {
      first.parts('\n')[0] == second.parts('\n')[0]
    }
  }

  publish.reasons_never_show(a, b)
}

// The same goes for `set_publish.reasons_never_show`, since a public frame has only its table.
pub proof fn public_frame_ignores_reasons(a: Publication, b: Publication) {
  require a.public == b.public
  claim frames_for(a).parts('\n')[0] == frames_for(b).parts('\n')[0]
}
