// A button that ignores the second half of a double tap. On the board, the first half often puts a
// different button under the finger, such as the one that ends the call that has just begun.
pub view Tap(on.tap, children: view(), ...button) {
  <button type="button" on.click={if event.click_count < 2 { on.tap() }} ...>
    children()
  </button>
}
