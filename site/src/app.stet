import widgets/toasts
import widgets/tooltips
import ./controls { Controls }
import ./stage { Stage }

view Page() {
  <main class="light">
    <div class="scene">
      <header>
        <h1>"Yaks on the Footbridge"</h1>
        <p>"Drag the bridge and let go. Tap a plank to lift it out."</p>
      </header>
      <Stage/>
    </div>
    <div class="panel">
      <Controls/>
    </div>
    <toasts.ToastList/>
    <tooltips.Tooltips/>
  </main>
}
