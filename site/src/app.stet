import ./views/bench { Bench }

view Page() {
  <main class="dark">
    <header>
      <hgroup>
        <h1>"A Century in " <em>"Clamshells"</em></h1>
        <p>
          "Line up the good and lean years in old shells, and find out when the great storm struck."
        </p>
      </hgroup>
    </header>
    <Bench/>
  </main>
}
