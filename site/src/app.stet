// The page: the crystal fills the window, and the rest floats over it.
import widgets/toasts
import widgets/tooltips
import ./controls { Controls, ControlsWithoutGpu }
import ./help { Help }
import ./keys { KeyList }
import ./readings { Readings }
import ./results { Results }
import ./stage { Stage }

view Page() {
  <main class="dark" on.keydown={keys.press(event)}>
    <Stage/>
    <Readings/>
    if stage.has_gpu == false {
      <p class="glass notice" role="alert">"This page needs WebGPU."</p>
      <ControlsWithoutGpu/>
    } else {
      <Controls/>
    }
    <Results/>
    <Help><KeyList/></Help>
    <toasts.ToastList/>
    <tooltips.Tooltips/>
  </main>
}
