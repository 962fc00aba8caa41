import ./barn { Barn }
import ./dancers { Dancers }
import ./figures { Square }

view Page() {
  <main class="dark">
    <svg viewBox="-300 0 1600 560" role="img" aria-label="Four couples in a barn">
      <Barn lit={1.0}/>
      <Dancers square={Square()}/>
    </svg>
  </main>
}
