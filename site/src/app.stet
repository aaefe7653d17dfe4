// A table of wineglasses, to tune with water and play with a wet finger.
import ./views/place { Table }

view Page() {
  <main class="room dark">
    <header>
      <h1>"A Table of Glasses"</h1>
    </header>
    <Table/>
  </main>
}
