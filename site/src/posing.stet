// The controls under the stage, which put him in a pose.
import ./performance
import ./rules/pose { Pose, at_ease }
import ./show/routine { Routine }

pub view Posing() {
  live aim = performance.aim

  <section class="posing" aria-label="Posing">
    <div class="routines">
      for routine in Routine.all {
        <button
          type="button"
          aria-pressed={performance.routine == routine}
          on.click={performance.toggle_routine(routine)}
        >
          {routine.label}
        </button>
      }
    </div>
    <div class="sliders">
      <Slider
        label="Bow"
        least={-100}
        amount={@aim.bow}
        on.slide={performance.hold(Pose { ..performance.now.held, bow: value })}
      />
      <Slider
        label="Squat"
        amount={@aim.squat}
        on.slide={performance.hold(Pose { ..performance.now.held, squat: value })}
      />
      <Slider
        label="Stretch"
        amount={@aim.reach}
        on.slide={performance.hold(Pose { ..performance.now.held, reach: value })}
      />
      <button type="button" on.click={performance.hold(at_ease)}>"At ease"</button>
    </div>
  </section>
}

view Slider(label: Str, amount: F64, least: Int = 0, on.slide: F64) {
  percent = (amount * 100.0).round().to_int_clamped(-100, 100)

  <label>
    {label}
    <input
      type="range"
      min={least}
      max="100"
      value={percent}
      on.input={on.slide(F64(value) / 100.0)}
    />
  </label>
}
