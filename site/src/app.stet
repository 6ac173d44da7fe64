// Lightning in the Ash: a puzzle about steering lightning through a volcano's plume.
import ./sky { Sky }

view Page() {
  <main class="dark">
    <Sky/>
  </main>
}
