import system { FakeStdin }

with Stdin = FakeStdin.new([])

test "news is read however it's cut, with or without a last line ending" {
  input = (`{"event": "clouds"}` + "\r\n\n" + `{"event": "clear"}`).bytes
  cut = each(0..=input.size)
  var feed = NewsFeed.new()
  events = feed.events_from(:ok(copy input[..cut]))
    + feed.events_from(:canceled)
    + feed.events_from(:ok(copy input[cut..]))
    + feed.events_from(:closed)

  expect events == [:news(:clouds), :news(:clear), :end_of_news]
}

test "a bad line is reported, and the next one is still read" {
  bad = each("rain", `{"event": "rain"}`, `{"event": "urgent", "name": "x"}`)
  var feed = NewsFeed.new()
  events = feed.events_from(:ok(concat([bad, "\n", `{"event": "clear"}`, "\n"])))
  expect events[..] is [:bad_news(reason), :news(:clear)] and reason.starts_with("line 1: ")
}

test "input that can't be read ends the news" {
  var feed = NewsFeed.new()
  expect feed.events_from(:failed(:other)).last() == :end_of_news and not feed.is_open
}

test "a cancel needs a name that a target could have" {
  bad = each(`{"event": "cancel"}`, `{"event": "cancel", "name": ""}`)
  var feed = NewsFeed.new()
  events = feed.events_from(:ok(concat([bad, "\n", `{"event": "cancel", "name": "GRB 1"}`, "\n"])))
  expect events[..] is [:bad_news(reason), :news(:cancel(cancel))]
    and reason.contains("name")
    and cancel.name == "GRB 1"
}
