// A stretch's name in a table, which picks it out on the map.
import ../county/county { sections }
import ../state/selection

pub view StretchLink(id: Size) {
  <button class="link" on.click={selection.select(id)}>{sections[id].name}</button>
  if sections[id].is_hospital_access() { " " <span class="badge primary">"hospital"</span> }
}
