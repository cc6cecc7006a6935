// The page: the crystal fills the window, and the rest floats over it.
import widgets/toasts
import widgets/tooltips
import ./controls { Controls }
import ./readings { Readings }
import ./stage { Stage }

view Page() {
  <main class="dark">
    <Stage/>
    <Readings/>
    if stage.has_gpu == false {
      <p class="glass notice" role="alert">"This page needs WebGPU."</p>
    } else {
      <Controls/>
    }
    <toasts.ToastList/>
    <tooltips.Tooltips/>
  </main>
}
