import widgets/toasts
import ./ledger { Ledger }
import ./paint/head
import ./performance
import ./posing { Posing }
import ./replaying { ReplayControls }
import ./show/film { Film }
import ./show/fitting { Fitting }
import ./show/history { History }
import ./show/replay { Replay }
import ./show/show { Show }
import ./sound
import ./speaker { Speaker, WebAudio }
import ./stage { Stage }
import ./workbench { Workbench }

with Speaker = WebAudio {}

// His skin's color is for his head alone.
claim never uses head.complexion except [head.draw_head]

// No sound goes around the mute button.
claim never uses Speaker.play except [sound.play]
claim never uses speaker.synthesize except [WebAudio.play]
claim never uses speaker.outlet_of except [speaker.synthesize]

// Every handler changes the suit through one of these, whose claims say which stitches it touches.
claim never uses Show.tick except [performance.catch_up]

claim never uses Show.sew except [
  Fitting.sew_to,
  performance.resew,
  performance.mend,
  performance.alter_and_mend,
]

claim never uses Show.undo except [performance.undo]
claim never uses Show.new except [performance.first_fitting, performance.start_over]

// No sewing is taken from the history without being undone.
claim never uses History.take_latest except [performance.undo]

// The film gets its scenes only as the real show ticks, and a replay gets them only from the film.
claim never uses Film.shoot except [performance.catch_up]
claim never uses Replay.of except [performance.open_replay]

// Nothing is mended but by the needle on the stage, at the workbench, or by Alter and mend.
claim never uses Fitting.sew_to except [performance.press, performance.drag]
claim never uses performance.press except [Stage]
claim never uses performance.drag except [Stage]
claim never uses performance.resew except [Workbench]
claim never uses performance.mend except [Workbench]
claim never uses performance.alter_and_mend except [replaying.alter_and_mend]
claim never uses replaying.alter_and_mend except [ReplayControls]
claim never uses performance.undo except [Workbench]
claim never uses performance.start_over except [Workbench]

view Page() {
  <main
    class="light"
    on.pointerdown={if not event.touch { speaker.wake() }}
    on.pointerup={speaker.wake()}
    on.keydown={speaker.wake()}
    on.keydown.escape={replaying.close()}
  >
    <Stage/>
    <ReplayControls/>
    <Posing/>
    <aside>
      <hgroup>
        <h1>"One Bow Too Deep"</h1>
        <p>"Sir Aubrey Bolster, in a suit one size too small"</p>
      </hgroup>
      <Workbench/>
      <Ledger/>
    </aside>
    <toasts.ToastList/>
  </main>
}
