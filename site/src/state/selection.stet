// The stretch that the dispatcher is asking about.
import ./desk

pub var stretch: Size? = none

// Its drive to the hospital's door. There's nothing to trace if it never has a way out.
pub live drive: List<Size> = if @stretch is some(id) { desk.ways_out.drive(id) else [] } else { [] }

// The element id of the name in a table that opened the card. It's none if the map did.
var opener: Text? = none

pub fn select(id: Size, by: Text? = none) {
  @stretch = id
  @opener = by
  Window.focus("inspector")

  // The choice is just above the card, and has to stay in sight.
  Window.scroll_into_view("wait-until")
}

// Goes on from one card to another. Closing that puts the keyboard back where the first was opened.
pub fn follow(id: Size) { select(id, by: @opener) }

// Closes the card, and puts the keyboard back where it was.
pub fn clear() {
  @stretch = none
  name = @opener.take() else return
  if Window.find("#{name}", "id").is_empty() {
    Window.focus_match(".reports [role=tab][aria-selected=true]", 0)
  } else {
    Window.focus(name)
  }
}
