import ./views/stage { Stage }

view Page() {
  <main class="light">
    <header>
      <h1>"A Herd of Moo Cans"</h1>
      <p>"Tap a can to flip it."</p>
    </header>
    <div class="playroom"><Stage/></div>
  </main>
}
