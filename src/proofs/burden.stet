// The lemmas for burden.stet, and the terms that only its proofs use.
part of burden

proof fn each_minute_has_a_weight(evening: Evening, start: Minute, end: Minute) {
  require start <= end
  decreases end

  claim (end - start) * 100
    <= evening.weight_until(end) - evening.weight_until(start)
    <= (end - start) * 10_000

  if start < end {
    each_minute_has_a_weight(evening, start, end - 1)
    prove 100 <= evening.weight_until(end) - evening.weight_until(end - 1) <= 10_000 by {
      cases end % 1440 == 0
    }
  }
}

spec fn changes_to(edges: [Edge], cut: Cut) -> Int {
  edges.sum(edge => if edge.cut == cut { edge.change } else { 0 })
}

spec fn open_at(edges: [Edge], cut: Cut, minute: Int) -> Int {
  edges.sum(edge => if edge.cut == cut and edge.minute <= minute { edge.change } else { 0 })
}

proof fn the_edges_so_far(edges: [Edge], done: Int, cut: Cut, minute: Int) {
  require 0 <= done <= edges.size
  require every at, edge in edges { (edge.minute <= minute) == (at < done) }

  claim open_at(edges, cut, minute) == changes_to(edges[..done], cut)
}

proof fn a_count_gives_the_cut(spells: [Spell], minute: Int) {
  spec outages = spells.count(spell => spell.covers(:off, minute))
  spec limits = spells.count(spell => spell.covers(:limited, minute))
  claim cut_at(spells, minute)
    == if outages > 0 { :off } else if limits > 0 { :limited } else { none }
}

proof fn weights_add_up(evening: Evening, start: Minute, end: Minute) {
  require start <= end
  decreases end

  claim evening.weight_until(end) - evening.weight_until(start)
    == range_list(start, end).sum(minute => weight_at(evening, minute))

  if start < end {
    weights_add_up(evening, start, end - 1)
    prove evening.weight_until(end) - evening.weight_until(end - 1)
        == weight_at(evening, end - 1) by {
      cases end % 1440 == 0
    }
  }
}

proof fn a_steady_cut_adds_up(evening: Evening, parts: Parts, start: Minute, end: Minute) {
  require start <= end

  claim (evening.weight_until(end) - evening.weight_until(start)) * parts
    == range_list(start, end).sum(minute => weight_at(evening, minute) * parts)

  weights_add_up(evening, start, end)
}

proof fn only_the_span_counts(
  area: Area,
  evening: Evening,
  cut: Cut,
  from: Int,
  to: Int,
  end: Int,
) {
  require 0 <= from <= to and 0 <= end
  decreases end

  claim range_list(0, end).sum(minute => if from <= minute < to {
    minute_burden(area, evening, cut, minute)
  } else {
    0
  })
    == range_list(from, end.clamp(from, to))
      .sum(minute => minute_burden(area, evening, cut, minute))

  if end > 0 { only_the_span_counts(area, evening, cut, from, to, end - 1) }
}

proof fn a_spell_adds_up_by_minute(
  area: Area,
  evening: Evening,
  credit: Credit,
  spell: Spell,
  start: Int,
) {
  require credit.is_of(area, evening)

  claim spell_burden(evening, credit, spell, start) == burden_since(area, evening, [spell], start)

  if start < spell.span.end {
    spec from = max(start, spell.span.start)
    spec minutes = range_list(from, spell.span.end)
    if spell.cut == :off {
      a_steady_cut_adds_up(evening, whole_load, from, spell.span.end)
      sum_same(
        minutes,
        minute => weight_at(evening, minute) * whole_load,
        minute => minute_burden(area, evening, spell.cut, minute),
      )
    } else {
      sum_same(
        minutes,
        minute => credit.at(evening, minute),
        minute => minute_burden(area, evening, spell.cut, minute),
      )
    }

    prove burden_since(area, evening, [spell], start)
      == range_list(0, minutes_in_calendar).sum(minute => if from <= minute < spell.span.end {
        minute_burden(area, evening, spell.cut, minute)
      } else {
        0
      })

    only_the_span_counts(area, evening, spell.cut, from, spell.span.end, minutes_in_calendar)
  }
}

proof fn spells_add_up_by_minute(
  area: Area,
  evening: Evening,
  credit: Credit,
  spells: [Spell],
  start: Int,
) {
  require credit.is_of(area, evening)
  require every at, spell in spells {
    every earlier in 0..at { spells[earlier].span.end <= spell.span.start }
  }

  decreases spells.size

  claim spells.sum(spell => spell_burden(evening, credit, spell, start))
    == burden_since(area, evening, spells, start)

  if spells.last() is some(last) {
    spec earlier = spells[..spells.size - 1]
    spells_add_up_by_minute(area, evening, credit, earlier, start)
    a_spell_adds_up_by_minute(area, evening, credit, last, start)
    prove every minute in 0..minutes_in_calendar {
      if minute < last.span.start {
        cut_at(spells, minute) == cut_at(earlier, minute) and cut_at([last], minute) is none
      } else {
        cut_at(spells, minute) == cut_at([last], minute) and cut_at(earlier, minute) is none
      }
    }
  }
}

proof fn a_span_has_its_minutes(span: Span, end: Int) {
  require 0 <= end
  decreases end

  claim range_list(0, end).sum(minute => if span.start <= minute < span.end { 1 } else { 0 })
    == end.clamp(span.start, span.end) - span.start

  if end > 0 { a_span_has_its_minutes(span, end - 1) }
}

proof fn lengths_add_up_by_minute(spells: [Spell], cut: Cut) {
  require every at, spell in spells {
    every earlier in 0..at { spells[earlier].span.end <= spell.span.start }
  }

  decreases spells.size

  claim spells.sum(spell => if spell.cut == cut { spell.span.minutes() } else { 0 })
    == minutes_cut(spells, cut)

  if spells.last() is some(last) {
    spec earlier = spells[..spells.size - 1]
    lengths_add_up_by_minute(earlier, cut)
    a_span_has_its_minutes(last.span, minutes_in_calendar)
    prove minutes_cut([last], cut) == if last.cut == cut { last.span.minutes() } else { 0 }
    prove every minute in 0..minutes_in_calendar {
      if minute < last.span.start {
        cut_at(spells, minute) == cut_at(earlier, minute) and cut_at([last], minute) is none
      } else {
        cut_at(spells, minute) == cut_at([last], minute) and cut_at(earlier, minute) is none
      }
    }
  }
}

pub proof fn keeps_one_more(
  earlier: Ledger,
  later: Ledger,
  area: Area,
  evening: Evening,
  spells: [Spell],
  spell: Spell,
) {
  claim if earlier.is_of(area, evening, spells) and later.takes_in(earlier, spell) {
    later.is_of(area, evening, spells + [spell])
  }
}

pub proof fn counts_each_minute(
  ledger: Ledger,
  area: Area,
  evening: Evening,
  spells: [Spell],
  start: Int,
) {
  require ledger.is_of(area, evening, spells)

  claim ledger.sum_since(start) == burden_since(area, evening, spells, start)
  claim ledger.total == ledger.sum_since(0)

  spells_add_up_by_minute(area, evening, ledger.credit, ledger.spells(), start)
}
