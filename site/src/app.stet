import widgets/toasts
import ./views/comparison { Comparison }
import ./views/controls { Controls }
import ./views/map { CountyMap }
import ./views/waits { Waits }

view Page() {
  <main>
    <header class="masthead">
      <h1>"Whose road is plowed first?"</h1>
      <p>
        "The snow has stopped in Tamarack County. Say what matters most, and see who waits for it."
      </p>
    </header>
    <div class="layout">
      <Controls/>
      <CountyMap/>
      <div class="aside"><Waits/></div>
      <section class="reports panel"><Comparison/></section>
    </div>
    <toasts.ToastList/>
  </main>
}
