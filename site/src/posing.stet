// The controls under the stage, which put him in a pose.
import ./performance
import ./rules/pose { Pose, at_ease }
import ./show/routine { Routine }
import ./slider { Slider }

pub view Posing() {
  live aim = performance.aim

  <section class="posing" aria-label="Posing">
    <div class="routines">
      for routine in Routine.all {
        <button
          type="button"
          aria-pressed={performance.routine == routine}
          on.click={performance.toggle_routine(routine)}
        >
          {routine.label}
        </button>
      }
    </div>
    <div class="sliders">
      <Slider
        label="Bow"
        least={-100}
        amount={@aim.bow}
        on.slide={performance.hold(Pose { ..performance.now.held, bow: value })}
      />
      <Slider
        label="Squat"
        amount={@aim.squat}
        on.slide={performance.hold(Pose { ..performance.now.held, squat: value })}
      />
      <Slider
        label="Stretch"
        amount={@aim.reach}
        on.slide={performance.hold(Pose { ..performance.now.held, reach: value })}
      />
      <button type="button" on.click={performance.hold(at_ease)}>"At ease"</button>
    </div>
  </section>
}
