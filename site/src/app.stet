import widgets/toasts
import ./ledger { Ledger }
import ./posing { Posing }
import ./stage { Stage }
import ./workbench { Workbench }

view Page() {
  <main class="light">
    <Stage/>
    <Posing/>
    <aside>
      <hgroup>
        <h1>"One Bow Too Deep"</h1>
        <p>"Sir Aubrey Bolster, in a suit one size too small"</p>
      </hgroup>
      <Workbench/>
      <Ledger/>
    </aside>
    <toasts.ToastList/>
  </main>
}
