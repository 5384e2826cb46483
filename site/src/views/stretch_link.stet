// A stretch's name in a table, which picks it out on the map.
import ../county/county { sections }
import ../state/desk
import ../state/selection

// `table` tells apart one stretch's names in different tables.
pub view StretchLink(id: Size, table: Literal) {
  name: HtmlName = "name-{table}-{id}"

  <button class="link" id={name} on.click={selection.select(id, by: "{name}")}>
    {sections[id].name}
  </button>
  if desk.hospital_access.has(id) { " " <span class="badge primary">"hospital"</span> }
  if desk.rushes[id] is not none { " " <span class="badge warning">"rushed"</span> }
}
