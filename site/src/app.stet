import ./stage { Stage }

view Page() {
  <div class="app dark">
    <header>
      <h1>"Solar Farm Drone Garden"</h1>
    </header>
    <main>
      <Stage/>
    </main>
  </div>
}
