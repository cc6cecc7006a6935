// The page: the crystal fills the window, and the rest floats over it.
import widgets/toasts
import widgets/tooltips
import ./controls { Controls }
import ./stage { Stage }

view Page() {
  <main class="dark">
    <Stage/>
    <header class="glass title"><h1>"Spirals on a Crystal Face"</h1></header>
    if stage.has_gpu == false {
      <p class="glass notice" role="alert">"This page needs WebGPU."</p>
    } else {
      <Controls/>
    }
    <toasts.ToastList/>
    <tooltips.Tooltips/>
  </main>
}
