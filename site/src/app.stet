import widgets/toasts
import widgets/tooltips
import ./state/selection
import ./views/reports { Reports }
import ./views/controls { Controls }
import ./views/inspector { Inspector }
import ./views/map { CountyMap }
import ./views/wait_until { WaitUntil }
import ./views/waits { Waits }

// A table's menu stays open when the focus leaves it. Left to the browser, Escape would then not
// bring the focus back, and might clear the search box instead.
fn close_menu_or_card(key: KeyEvent) {
  if Window.find(".table-choices:popover-open", "id") is [(menu, _), ..] {
    key.prevent_default()
    button = "[popovertarget='{menu}']"
    Window.click_match(button, 0)
    Window.focus_match(button, 0)
  } else {
    selection.clear()
  }
}

view Page() {
  <main on.keydown.escape={close_menu_or_card(event)}>
    <header class="masthead">
      <h1>"Whose road is plowed first?"</h1>
      <p>
        "The snow has stopped in Tamarack County. "
        "Say what matters, see who waits, and click a road to ask why."
      </p>
    </header>
    <div class="layout">
      <Controls/>
      <CountyMap/>
      <div class="aside">
        <WaitUntil/>
        if selection.stretch is some(id) { <Inspector id={id}/> } else { <Waits/> }
      </div>
      <Reports/>
    </div>
    <toasts.ToastList/>
    <tooltips.Tooltips/>
  </main>
}
