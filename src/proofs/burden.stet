// The lemmas for burden.stet, and the terms that only its proofs use.
part of burden

proof fn each_minute_has_a_weight(evening: Evening, start: Minute, end: Minute) {
  require start <= end
  decreases end

  claim (end - start) * 100
    <= evening.weight_until(end) - evening.weight_until(start)
    <= (end - start) * 10_000

  if start < end {
    each_minute_has_a_weight(evening, start, end - 1)
    prove 100 <= evening.weight_until(end) - evening.weight_until(end - 1) <= 10_000 by {
      cases end % 1440 == 0
    }
  }
}

spec fn changes_to(edges: [Edge], cut: Cut) -> Int {
  edges.sum(edge => if edge.cut == cut { edge.change } else { 0 })
}

spec fn open_at(edges: [Edge], cut: Cut, minute: Int) -> Int {
  edges.sum(edge => if edge.cut == cut and edge.minute <= minute { edge.change } else { 0 })
}

proof fn the_edges_so_far(edges: [Edge], done: Int, cut: Cut, minute: Int) {
  require 0 <= done <= edges.size
  require every at, edge in edges { (edge.minute <= minute) == (at < done) }

  claim open_at(edges, cut, minute) == changes_to(edges[..done], cut)
}

proof fn a_count_gives_the_cut(spells: [Spell], minute: Int) {
  spec outages = spells.count(spell => spell.covers(:off, minute))
  spec limits = spells.count(spell => spell.covers(:limited, minute))
  claim cut_at(spells, minute)
    == if outages > 0 { :off } else if limits > 0 { :limited } else { none }
}
