// Every change to the table is made here, along with what it interrupts.
import ./dinner
import ./listening
import ./playing
import ./pouring
import ./recital

pub fn change_glasses() { interrupt(() => dinner.change_glasses()) }

// All of these know a glass by its place, so none may carry on as it was.
fn interrupt(change: fn()) {
  listening.stop()
  pouring.stop()
  recital.stop_toast()
  before = copy dinner.pieces
  change()
  playing.follow_glasses(before)
}
