import ./stage { Stage }

view Page() {
  <main class="light">
    <div class="scene">
      <header>
        <h1>"Yaks on the Footbridge"</h1>
      </header>
      <Stage/>
    </div>
  </main>
}
