import browser
import ../drawing/chart { shelf_height }

// A box that slides from its old place among the shelves to its new one. A CSS transition wouldn't
// do, since the browser drops it when a row is moved within its list.
pub view Sliding(place: Int, is_enabled: Bool, children: view(), ...div) {
  var box: HTMLElement? = none
  var last_place = place

  task slide {
    restart on place

    distance = (@last_place - place) * shelf_height
    @last_place = place
    element = @box else return
    if distance == 0 or not is_enabled or Window.matches_media("(prefers-reduced-motion)") {
      return
    }

    // Slides add up, so one that interrupts another doesn't jump.
    frames = [Keyframe(translate: "0 {distance}px"), Keyframe(translate: "0 0")]
    _ = element.animate(frames, duration: 600, easing: "ease-in-out", composite: :add)
  }

  <div on.mount={@box = element} ...>children()</div>
}
