// A scene can't hold millions of pairs, so this gives the page the answers of a server that does.
import test_server { Server, TestRequest, TestResponse, text_response }
import test_tabs { css, open_tab }

type HugeSite {}

const rivalry = `{"first": {"id": "a", "name": "Ann"}, "second": {"id": "b", "name": "Bo"},`
  + `"record": {"agreed": 1, "disagreed": 4}}`

HugeSite is Server {
  fn handle(self, request: TestRequest) -> TestResponse? {
    body: Text = match request.path[..] {
      "/_calls/account/my_name" => `"Ann"`
      "/_calls/account/is_moderator" => "false"
      "/_calls/rivals/overview" =>
        `{"my_id": "a", "count": 1, "fiercest": [` + rivalry + `], "mine": [` + rivalry + "]}"
      "/_calls/rivals/pairs" => "null"
      else => return none
    }

    TestResponse { ..text_response(200, body), headers: [("content-type", "application/json")] }
  }
}

test "a sentence takes the place of too many pairs, and the rest of Rivals still shows"
    with test_tabs, Server = HugeSite {} {
  tab = open_tab("/rivals")
  expect tab.is_visible("There are too many pairs to list.") and tab.count(css("table")) == 0
  expect tab.texts(css("figure text")) == ["Ann", "Bo"]
  expect tab.texts(css("[aria-label='Your rivals'] a")) == ["Bo"]
}
