import browser
import ../drawing/chart { shelf_height }

const slide_ms = 600

// A box that slides from its old place among the shelves to its new one. A CSS transition wouldn't
// do, since the browser drops it when a row is moved within its list.
pub view Sliding(place: Int, is_enabled: Bool, children: view(), ...div) {
  var box: HTMLElement? = none
  var last_place = place

  task slide {
    restart on place

    distance = (@last_place - place) * shelf_height
    @last_place = place
    element = @box else return
    if distance == 0 or not is_enabled or Window.matches_media("(prefers-reduced-motion)") {
      return
    }

    // Slides add up, so one that interrupts another doesn't jump.
    frames = [Keyframe(translate: "0 {distance}px"), Keyframe(translate: "0 0")]
    _ = element.animate(frames, duration: slide_ms, easing: "ease-in-out", composite: :add)
    if distance.abs() > shelf_height { bring_forward(element) }
  }

  <div on.mount={@box = element} ...>children()</div>
}

// A shelf that travels passes in front of those that only make room for it.
fn bring_forward(element: HTMLElement) {
  resting = Keyframe(z_index: 2, background_color: "transparent", box_shadow: "none")
  lifted = Keyframe(z_index: 2, background_color: "#3b4f4d", box_shadow: "0 8px 18px #000a")
  _ = element.animate([resting, lifted, lifted, lifted, resting], duration: slide_ms)
}
