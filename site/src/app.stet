import ./views/map { CountyMap }

view Page() {
  <main>
    <header class="masthead">
      <h1>"Whose road is plowed first?"</h1>
      <p>
        "The snow has stopped in Tamarack County. Say what matters most, and see who waits for it."
      </p>
    </header>
    <CountyMap/>
  </main>
}
