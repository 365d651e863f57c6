// The second click of a double click lands on whatever the first has put under the pointer, which
// she hasn't seen. So it mustn't allow or remove anything.

// A key that presses a button has a count of 0.
pub fn is_first(click: PointerEvent) -> Bool {
  claim result == (click.click_count < 2)

  click.click_count <= 1
}
