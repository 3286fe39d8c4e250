// A scene can only issue a statement as this release does, so earlier ones come from a fake server.
import test_server { TestRequest, TestResponse, text_response }
import test_tabs { css, open_tab }
import ../../share/spans { Span }
import ../../src/time_lines { Drawing, between, drawings }

with test_tabs, Server = Archive {}

const answered_request = """
  \{"site_id": "farm", "site_name": "Farm", "client_id": "ann", "client": "Ann",
  "period": \{"first": "2026-04-10", "last": "2026-04-15"}, "purpose": "Milk", "made_at": 0,
  "basis_digest": "", "may_cancel": false, "may_decide": false}
  """

type Archive { statement: Text = "" }

Archive is Server {
  fn handle(edit self, request: TestRequest) -> TestResponse? {
    body: Str = match request.path {
      "/_calls/account/my_name" => `"Ann"`
      "/_calls/account/is_officer" => "false"
      "/_calls/requests/one" => answered_request
      "/_calls/statements/for_request" => @statement
      else => return none
    }

    TestResponse { ..text_response(200, body), headers: [("content-type", "application/json")] }
  }
}

fn spans_json(spans: [Span]) -> Text {
  "[{spans.map(it => "\{\"start\": {it.start}, \"end\": {it.end}}").join(", ")}]"
}

fn route_json(name: Str, crossing: Str, closures: [Span]) -> Text {
  """
    \{"name": "{name}", "crossings": [\{"name": "{crossing}", "closures": {spans_json(closures)}}]}
    """
}

// Its findings have just the fields that the first release saved.
fn statement_json(first: Str, last: Str, routes: [Text], periods: [Span]) -> Text {
  """
    \{"warnings": [], "document": \{
      "number": "S-00001", "code": "CODE", "client": "Ann", "purpose": "Milk", "officer": "Huda",
      "issued_at": 0, "overrun": \{}, "findings": \{
        "site": "Farm", "kind": "farm", "place": "Amq", "approved_by": "Huda", "approved_at": 0,
        "period": \{"first": "2026-{first}", "last": "2026-{last}"},
        "routes": [{routes.join(", ")}],
        "tally": \{"periods": {spans_json(periods)}, "minutes": {spans.total_minutes(periods)}}}}}
    """
}

test "an earlier statement keeps a time line that runs past its days" {
  road = route_json("Road", "Ford", [between("04-05T18:00", "04-25T06:00")])
  track = route_json("Track", "Gully", [])
  (span, six_days) = (between("04-09T00:00", "04-17T00:00"), between("04-10T00:00", "04-16T00:00"))
  Server.statement = statement_json("04-10", "04-15", [road], [six_days])
  expect drawings(open_tab("/statements/earlier"))
    == [Drawing { span, bars: [("Road", six_days), ("Ford", six_days), ("No road out", six_days)] }]

  Server.statement = statement_json("04-10", "04-16", [road, track], [])
  (tab, week) = (open_tab("/statements/earlier"), between("04-10T00:00", "04-17T00:00"))
  expect drawings(tab)
    == [Drawing { span, bars: [("Road", week), ("Ford", week)], open: [("Track", span)] }]
  expect tab.texts(css(".ticks b")) == ["9 Apr", "11 Apr", "13 Apr", "15 Apr", "17 Apr"]
}

test "an earlier statement keeps time lines that each draw one flood" {
  first = between("06-01T06:00", "06-04T02:00")
  road = route_json("Road", "Ford", [first, between("06-04T16:00", "06-04T23:00")])
  track = route_json("Track", "Gully", [between("06-04T15:00", "06-04T22:00")])
  Server.statement =
    statement_json("06-01", "06-04", [road, track], [between("06-04T16:00", "06-04T22:00")])
  (tab, span) = (open_tab("/statements/earlier"), between("06-01T00:00", "06-05T00:00"))
  expect drawings(tab)[0]
    == Drawing { span, bars: [("Road", first), ("Ford", first)], open: [("Track", span)] }
  expect tab.texts(css(".open")) == ["Stayed open"] and tab.count(css(".shade")) == 1
}
