// The places of the jobs that `text` picks.
fn picked(text: Str, crontabs: [Crontab]) -> List<Text> {
  selector = parse("--ignore", text, crontabs)
  crontabs
    .flat_map(tab => tab.entries)
    .filter(entry => selector.picks(entry))
    .map(entry => entry.place())
}

test "after a crontab's name, any number is a line, and anything else is part of a command" {
  huge = "tab:99999999999999999999"
  crontabs = [crontab.parse("tab", "0 0 * * * sync {huge} tab:2/srv\n0 0 * * * other")]
  expect picked(each("tab:", "tab:2/srv"), crontabs) == ["tab:1"]
  expect picked("tab:02", crontabs) == ["tab:2"]
  expect picked(huge, crontabs) == []
}
