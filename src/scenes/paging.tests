// The lists that come a page at a time.
import json
import server/scenarios { Reply }
import ../main { with_server }
import ../scenes { batch, june_1, new_account, register }

with scenarios

// The value of this field in each item of a page.
fn names_in(page: Reply, list: Str, field: Str) -> List<Text> {
  json.parse(page.body).at(list).items().map(item => Text(item.at(field).text()))
}

test "releases and servers are listed by name, a page at a time" {
  with_server(() => {
    ann = new_account()
    for release in ["v3", "v2"] { expect register(ann, release, ["fax"]).status() == 201 }

    for server in ["c", "a", "b"] {
      sent = batch("1", "v1", june_1, june_1 + 24h, server: server)
      expect ann.post("/batches", sent).status() == 201
    }

    lists: List<(Str, Str, List<Text>)> = [
      ("releases", "release", ["v1", "v2", "v3"]),
      ("servers", "server", ["a", "b", "c"]),
    ]

    for (list, field, names) in lists {
      first = ann.get("/{list}?limit=2")
      expect names_in(first, list, field) == names[..2]
      last = ann.get("/{list}?limit=2&from={first.text_at("next").percent_encode()}")
      expect names_in(last, list, field) == names[2..] and not last.contains(`"next"`)
    }
  })
}

test "a page has 1 to 1,000 items" {
  with_server(() => {
    ann = new_account()
    for list in ["releases", "servers", "markers"] {
      for (limit, status) in [(0, 400), (1, 200), (1_000, 200), (1_001, 400)] {
        expect ann.get("/{list}?limit={limit}").status() == status
      }
    }
  })
}
