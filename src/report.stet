// The rota and the shares, as people read them.
import unicode
import ./burden { Ledger, plain_minute }
import ./clock { Time, hours_and_minutes }
import ./names { listed }
import ./network { Network }
import ./rota { Rota }
import ./shedding { Shedding, Supply }
import ./town { Period, Town }

pub fn text(town: Town, rota: Rota) -> Text {
  var report = ""
  for at, period in town.periods {
    report.add(period_text(town.network, period, rota.sheddings[at]))
    report.add(back_on_line(town, rota, at) + "\n")
  }

  report + shares_text(town.network, rota.ledgers)
}

fn period_text(network: Network, period: Period, shedding: Shedding) -> Text {
  outcome = if shedding.shortfall_kw > 0 { "SHORT by {kw(shedding.shortfall_kw)}" } else { "met" }
  "{period.span}  {kw(period.reduction_kw)} ordered, {kw(shedding.saved_kw)} saved, {outcome}\n"
    + names_line("Limit meters:", areas_with(:limited, network, shedding))
    + names_line("Open feeders:", shedding.opened.map(at => network.feeders[at].name).sorted())
    + names_line("Areas off:   ", areas_with(:off, network, shedding))
}

// Says when the wait for the period at `at` ends, and who is switched off again by then.
fn back_on_line(town: Town, rota: Rota, at: Size) -> Text {
  shedding = rota.sheddings[at]
  if town.restore_minutes == 0 or not shedding.supplies.has(:off) { return "" }

  back_on = town.outage_in(town.periods[at].span).end
  started = town.periods.partition_point(period => period.span.start <= back_on)
  meanwhile = rota.sheddings[at + 1..started]
  var off_again = List<Text>()
  for area, supply in shedding.supplies {
    if supply == :off and meanwhile.any(later => later.supplies[area] == :off) {
      off_again.push(town.network.areas[area].name)
    }
  }

  exception = if off_again.is_empty() { "" } else { ", except {listed(off_again)}" }
  "  Back on:      {Time { minute: back_on }}{exception}\n"
}

fn kw(amount: Int) -> Text { "{amount.with_commas()} kW" }

fn areas_with(supply: Supply, network: Network, shedding: Shedding) -> List<Text> {
  var names = List<Text>()
  for at, area in network.areas {
    if shedding.supplies[at] == supply { names.push(area.name) }
  }

  names
}

fn names_line(label: Str, take names: List<Text>) -> Text {
  if names.is_empty() { "" } else { "  {label} {listed(names)}\n" }
}

fn shares_text(network: Network, ledgers: [Ledger]) -> Text {
  var rows: List<List<Text>> = [["Area", "Off", "Limited", "Burden", "Share"]]
  shares = burden.shares(ledgers)
  for at, ledger in ledgers {
    rows.push([
      network.areas[at].name,
      hours_and_minutes(ledger.minutes(:off)),
      hours_and_minutes(ledger.minutes(:limited)),
      hours_and_minutes((ledger.total + plain_minute / 2) / plain_minute),
      "{shares[at].text()}%",
    ])
  }

  "Accumulated shares, from the history and this rota (hours:minutes)\n"
    + unicode.format_table(rows, [:left, :right, :right, :right, :right])
}
