// The choice so far, which step 3 makes and steps 4 and 5 improve.
part of turns

data Switches {
  is_open: List<Bool>,  // One for each feeder. No switch below an open one is open too.
  spare_kw: Int,        // What they save beyond the order, or 0 if they fall short.
}

// The feeders whose switches are open, in order.
fn Switches.list(self) -> List<Size> {
  claim result == @opened()

  var opened = List<Size>()
  for feeder, is_open in @is_open {
    if is_open { opened.push(feeder) }
  }

  opened
}
