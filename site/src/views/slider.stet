// A slider that a finger can scroll the page from. The browser's own jumps to a finger as it lands,
// before anyone knows what the finger will do, so this one holds that back until it's clear.
import browser

// This is in pixels. It's further than a browser waits before it decides whether to scroll.
const deciding_distance = 20.0

// Until it has gone that far, a finger is tapping, or else catching a page that was still gliding.
type Gesture = tap | stopping | drag | swipe

data Finger { id: Int, x: F64, y: F64, gesture: Gesture = :tap, held_back: Int? = none }

fn Finger.move_to(edit self, x: F64, y: F64) {
  (across, down) = ((x - @x).abs(), (y - @y).abs())
  if @gesture is :drag | :swipe or max(across, down) < deciding_distance { return }
  @gesture = if across > down { :drag } else { :swipe }
}

pub view Slider(at: Int, on.slide: Int, ...input) {
  var finger: Finger? = none

  fn land(pointer: PointerEvent) {
    @finger = if pointer.touch or pointer.pen {
      Finger { id: pointer.id, x: pointer.client_x, y: pointer.client_y }
    } else {
      none
    }
  }

  // A touch can't be canceled if the page was already scrolling.
  fn touch(start: BasicEvent) {
    is_gliding = browser.event_of(start.handle)?.cancelable == false
    if is_gliding and edit @finger is some(finger) { finger.gesture = :stopping }
  }

  fn follow(pointer: PointerEvent) {
    if edit @finger is some(finger) and finger.id == pointer.id {
      finger.move_to(pointer.client_x, pointer.client_y)
    }
  }

  fn slide(to: Int) {
    if edit @finger is some(finger) {
      finger.held_back = to
      if finger.gesture != :drag { return }
    }

    on.slide(to)
  }

  // Once the browser takes a finger for scrolling, it reports no more moves, and no lift.
  fn lift() {
    if @finger is some(finger) and finger.gesture is :tap | :drag and finger.held_back is some(to) {
      on.slide(to)
    }

    @finger = none
  }

  <input
    type="range"
    min="0"
    value={at}
    on.pointerdown={land(event)}
    on.touchstart={touch(event)}
    on.pointermove={follow(event)}
    on.input={slide(value)}
    on.pointerup={lift()}
    on.touchend={@finger = none}
    on.touchcancel={@finger = none}
    ...
  />
}
