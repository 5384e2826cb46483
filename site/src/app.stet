import widgets/toasts
import widgets/tooltips
import ./state/selection
import ./views/reports { Reports }
import ./views/controls { Controls }
import ./views/inspector { Inspector }
import ./views/map { CountyMap }
import ./views/wait_until { WaitUntil }
import ./views/waits { Waits }

view Page() {
  <main on.keydown.escape={selection.clear()}>
    <header class="masthead">
      <h1>"Whose road is plowed first?"</h1>
      <p>
        "The snow has stopped in Tamarack County. "
        "Say what matters, see who waits, and click a road to ask why."
      </p>
    </header>
    <div class="layout">
      <Controls/>
      <CountyMap/>
      <div class="aside">
        <WaitUntil/>
        if selection.stretch is some(id) { <Inspector id={id}/> } else { <Waits/> }
      </div>
      <Reports/>
    </div>
    <toasts.ToastList/>
    <tooltips.Tooltips/>
  </main>
}
