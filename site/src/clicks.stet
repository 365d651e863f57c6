// The second click of a double click lands on whatever the first has put under the pointer, which
// she hasn't seen. So it mustn't allow or remove anything.
import browser

// A key that presses a button has a count of 0.
pub fn is_first(click: PointerEvent) -> Bool {
  claim result == (click.click_count < 2)

  click.click_count <= 1
}

// This guards the buttons inside a ready-made part, whose handlers aren't ours.
pub fn let_only_first_into(element: HTMLElement) {
  element.on_click(
    click => if not is_first(PointerEvent { click_count: click.detail }) {
      click.stop_propagation()
    },
    capture: true,
  )
}
