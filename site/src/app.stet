import widgets/toasts
import ./ledger { Ledger }
import ./posing { Posing }
import ./sound
import ./stage { Stage }
import ./workbench { Workbench }

view Page() {
  <main
    class="light"
    on.pointerdown={if not event.touch { sound.wake() }}
    on.pointerup={sound.wake()}
    on.keydown={sound.wake()}
  >
    <Stage/>
    <Posing/>
    <aside>
      <hgroup>
        <h1>"One Bow Too Deep"</h1>
        <p>"Sir Aubrey Bolster, in a suit one size too small"</p>
      </hgroup>
      <Workbench/>
      <Ledger/>
    </aside>
    <toasts.ToastList/>
  </main>
}
