// The button with which a keeper stays put, or takes that back.
import time { Date }
import ../../share/flight { Run }
import ../../src/staying

pub view StayButton(day: Date, run: Run, is_staying: Bool = false) {
  <button on.click={await Server.staying.set(day, run, not is_staying)}>
    if is_staying { "I could move after all" } else { "I'd rather stay" }
  </button>
}
