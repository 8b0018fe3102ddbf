// Replies with a list that could outgrow a request's memory.
import json { Json }
import server/http { Request }

// Sends an object whose one field, `name`, is a list of all the parts' items, in order. It holds
// only one part's at a time, and other requests go on while they're worked out.
pub fn send<Part, Item: Json>(
  edit out: http.Stream,
  request: Request,
  name: Str,
  parts: [Part],
  items_of: pure fn(Part) -> List<Item>,
) {
  out.send_with(http.json(200, ""), to => {
    to.add("\{{json.quote(name)}:[")
    var separator = ""
    for part in parts {
      items = request.compute(() => with_commas(items_of(part)))
      if items.is_empty() { continue }
      to.add(separator)
      to.add(items)
      separator = ","
    }

    to.add("]}")
  })
}

// One item may be many megabytes, so each is written in place.
fn with_commas<Item: Json>(items: [Item]) -> Text {
  var text = ""
  for i, item in items {
    if i > 0 { text.add(",") }
    json.encode_to(item, edit text)
  }

  text
}
