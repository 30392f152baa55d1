import ./views/levels { Levels }

view Page() {
  <div class="page">
    <header class="masthead">
      <hgroup>
        <h1>"Water Down the Flight"</h1>
        <p>"Which pound will ground a boat this morning, and how much water would save it?"</p>
      </hgroup>
    </header>
    <main>
      <Levels/>
    </main>
  </div>
}
