fn event(moment: Str, side: Side, text: Str) -> Event {
  Event { place: "line 1", time: time.Timestamp.parse(moment), side, text }
}

test "columns line up past wide characters, long text and midnight" {
  events = [
    event("2027-01-06T23:59:59.5Z", :left, "read 顧客"),
    event("2027-01-07T00:00:00Z", :right, "write x note={"9".repeat(40)} end"),
  ]
  expect draw("A", "B", events, decimals: 3).trim_end() == """
              2027-01-06    A         | B
      --------------------------------+-----------------------------------------
      line 1  23:59:59.500  read 顧客 |
              2027-01-07              |
      line 1  00:00:00.000            | write x note=999999999999999999999999999
                                      | 9999999999999 end
    """
}

test "wrapping loses nothing but spaces" (text: Text, copies: u8) {
  long = text.repeat(copies % 8)
  expect wrap(long, "  ").join("").words().list().join("") == long.words().list().join("")
}
