// The stretch that the dispatcher is asking about.

pub var stretch: Size? = none

pub fn select(id: Size) {
  @stretch = id
  Window.focus("inspector")
}

pub fn clear() { @stretch = none }
