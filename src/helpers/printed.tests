// What's printed for a request, whole or in the parts that tests look at.
import ../report
import ../request { Request }
import ../rota

pub fn text(request: Request) -> Text {
  town = request.to_town()
  report.text(town, rota.plan(town))
}

// The lines for the periods, with one space between words.
pub fn periods(request: Request) -> List<Text> {
  lines = squeezed_lines(request)
  lines[..lines.size - request.areas.size - 2]
}

// Each area's line in the table of shares, with one space between words.
pub fn shares(request: Request) -> List<Text> {
  squeezed_lines(request).last_items(request.areas.size)
}

fn squeezed_lines(request: Request) -> List<Text> {
  whole = text(request)
  whole.lines().filter(line => not line.is_empty()).map(line => line.words().list().join(" "))
}

// What follows `label` on each line that begins with it.
pub fn after(request: Request, label: Str) -> List<Text> {
  whole = text(request)
  whole.lines().filter_map(line => line.strip_prefix(label)).map(rest => "{rest.trim()}")
}

// Each of these has one list of names for each period that prints such a list.
pub fn limit_meters(request: Request) -> List<Text> { after(request, "  Limit meters:") }
pub fn open_feeders(request: Request) -> List<Text> { after(request, "  Open feeders:") }
pub fn areas_off(request: Request) -> List<Text> { after(request, "  Areas off:") }

// These are just as they're printed.
pub fn back_on_lines(request: Request) -> List<Text> {
  whole = text(request)
  whole.lines().filter(line => line.contains("Back on:")).map(line => copy line)
}
