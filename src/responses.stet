// Reads a server's JSON as a type, and notes the fields that the type has no place for. Those may
// be harmless extras, or misspellings that change the report.
import format { Shape }
import json { Json }
import web

pub data Sent<T> { value: T, unknown: Set<Text> }

pub fn get<T: Json + Owned>(api: web.Client, path: Url) -> Sent<T> {
  // **One call,** and the value is its response's.
  claim web.Client.request.calls.size == 1
  claim if succeeds {
    any web.Client.request(asked, _, _) returned response {
      identical(asked, api) and any web.Response.parse_json<T>(parsed) returned value {
        identical(parsed, response) and identical(value, result.value)
      }
    }
  }

  // This is the call that `get_json` makes, which doesn't give the body.
  headers = [("accept", "application/json")]
  response =
    api.request(path, web.Request { headers, decompress: true, allow_close_delimited: true })
  value = response.parse_json<T>()
  Sent { value, unknown: unknown_names<T>(response.body) }
}

// A `json.Unknown` field in each type would refuse an extra that's sent twice in one object.
fn unknown_names<T: Json + Owned>(body: [u8]) -> Set<Text> {
  options = json.Options { allow_duplicates: true, keep_deeper_raw: true }
  document = json.parse_with(body, options) catch _ { panic("it has already been read as JSON") }
  var names = Set<Text>()
  add_unknown(document.root(), format.layout<T, json.Format>.shape(), edit names)
  names
}

fn add_unknown(sent: json.Node, shape: Shape, edit names: Set<Text>) {
  match (shape, sent.value()) {
    (:record(fields), :object(members)) => for member in members {
      match fields.first_where(field => field.name == member.name) {
        some(field) => add_unknown(member.value, field.shape, edit names)
        none => names.add(member.name)
      }
    }
    (:list(inner), :list(items)) => for item in items { add_unknown(item, inner, edit names) }
    (:optional(inner), _) => add_unknown(sent, inner, edit names)
    else => {}
  }
}
