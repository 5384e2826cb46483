// A stretch's name in a table, which picks it out on the map.
import ../county/county { sections }
import ../state/desk
import ../state/selection

pub view StretchLink(id: Size) {
  <button class="link" on.click={selection.select(id)}>{sections[id].name}</button>
  if desk.hospital_access.has(id) { " " <span class="badge primary">"hospital"</span> }
}
