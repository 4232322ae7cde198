// Turns the rows of feeders into a tree, or refuses them if they don't make one.
part of request

// Lists the tree a level at a time, with each feeder's children in order of name.
fn feeders_from_the_top(rows: [FeederRow]) -> List<Feeder> {
  claim if succeeds { keeps_feeders(rows, result) }
  claim never panics
  claim terminates

  var children = Map<Text, List<Text>>()
  for done, row in rows {
    invariant rows[..done].all_distinct(each => each.name)
    invariant every earlier in rows[..done] { children.has(earlier.name) }
    invariant every _, names in children { names.is_empty() }

    if children.has(row.name) { fail Problem.repeated_feeder(row.name) }
    children[row.name] = []
  }

  var feeders = List<Feeder>()
  sorted = rows.sorted_by(row => row.name[..])
  prove sorted.all_distinct(each => each.name)
  for done, row in sorted {
    // The rows' names differ, so no name is put in a list twice.
    invariant feeders.all_distinct(each => each.name)
    invariant every feeder in feeders {
      any earlier in sorted[..done] { earlier.name == feeder.name }
    }

    invariant every _, names in children {
      every name in names {
        any earlier in sorted[..done] { earlier.name == name }
      }
    }

    invariant every _, names in children { names.all_distinct(name => name) }

    // Each name is put where its row says.
    invariant every listed in rows { children.has(listed.name) }
    invariant every upper, names in children {
      every name in names { is_fed_from(rows, name, upper) }
    }

    invariant every feeder in feeders {
      feeder.parent is none and is_as_listed(rows, feeders, feeder)
    }

    if row.fed_from is some(parent) {
      edit siblings = children.get(parent) else fail Problem.unknown_feeder(parent, row.name)
      siblings.push(row.name)
    } else {
      feeders.push(Feeder { name: row.name, parent: none })
    }
  }

  var parent: Size = 0
  while parent < feeders.size {
    decreases children.size
    invariant parent <= feeders.size

    // A feeder leaves `children` when its own are listed, so none is reached twice.
    invariant every at in parent..feeders.size { children.has(feeders[at].name) }
    invariant every _, below in children { below.all_distinct(name => name) }
    invariant every feeder in feeders {
      if feeder.parent is some(upper) { upper < parent }
    }

    invariant every upper, below in children {
      every name in below { is_fed_from(rows, name, upper) }
    }

    invariant every feeder in feeders { is_as_listed(rows, feeders, feeder) }

    // No feeder is lost: one that's never reached is still in `children` at the end.
    invariant every row in rows {
      children.has(row.name) or any feeder in feeders { feeder.name == row.name }
    }

    invariant every at in 0..parent { not children.has(feeders[at].name) }
    invariant feeders.all_distinct(each => each.name)

    names = children.swap_remove(feeders[parent].name) else panic("a feeder is reached only once")
    spec before = feeders
    prove every name in names {
      every feeder in feeders { feeder.name != name }
    }

    prove every name in names { children.has(name) }
    for done, name in names {
      invariant feeders.size == before.size + done
      invariant every at, feeder in before { feeders[at] == feeder }
      invariant every at in before.size..feeders.size {
        feeders[at].name == names[at - before.size] and feeders[at].parent == parent
      }

      feeders.push(Feeder { name, parent })
    }

    parent += 1
  }

  if children.keys().min() is some(unreached) { fail Problem.feeder_loop(unreached) }
  feeders
}
