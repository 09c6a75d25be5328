// What has happened so far: the incidents in this suit, and the dares that have ever been won.
import icons { Icon }
import json { Json }
import storage
import widgets/tabs
import widgets/toasts
import ./performance
import ./replaying { ReplayButton }
import ./show/dares { Dare }

data Progress { won: List<Dare> = [] }
Progress is Json

live progress = storage.slot("progress", Progress {})

// These count even if the browser won't save them.
var won_on_this_visit: List<Dare> = []

live won = Dare.all.filter(dare => @progress.value.won.has(dare) or @won_on_this_visit.has(dare))
live newly_met = Dare.all.filter(dare => not @won.has(dare) and dare.is_met(performance.now))

task award_dares {
  loop {
    await until not @newly_met.is_empty()
    for dare in copy @newly_met { award(dare) }
  }
}

fn award(dare: Dare) {
  @won_on_this_visit.push(dare)
  @progress.change(it => if not it.won.has(dare) { it.won.push(dare) })
  toasts.show("Dare won: {dare.title}", kind: :success)
}

type Sheet = dares | incidents

pub view Ledger() {
  var open = Sheet.dares

  <section aria-label="Ledger">
    <tabs.Tabs
      id="ledger"
      aria-label="Ledger"
      items={Sheet.all}
      selected={@open}
      on.select={@open = value}
    >
      view label(sheet) {
        match sheet {
          :dares => "Dares ({@won.size} of {Dare.all.size})"
          :incidents => "Incident book"
        }
      }
    </tabs.Tabs>
    <tabs.Panel id="ledger" class="sheet">
      match @open {
        :dares => <DareList/>
        :incidents => <IncidentBook/>
      }
    </tabs.Panel>
  </section>
}

view DareList() {
  <ol class="dares" aria-label="Dares">
    for dare in Dare.all {
      is_won = @won.has(dare)
      <li class.won={is_won}>
        <Icon name={if is_won { icons.circle_check_big } else { icons.circle_dashed }}/>
        <div>
          <strong>{dare.title}</strong>
          if is_won { <span class="sr-only">" (won)"</span> }
          <small>{dare.detail}</small>
        </div>
      </li>
    }
  </ol>
}

view IncidentBook() {
  live runs = performance.now.incidents.runs

  if @runs.is_empty() {
    <p class="nothing">"Nothing has given way yet. Try a deeper bow."</p>
  }
  <ol class="incidents" aria-label="Incidents">
    for run in @runs {
      <li>
        <p><strong>{run.place.label}</strong>" "<span>{run.story()}</span></p>
        <ReplayButton
          id="replay-{run.id}"
          run={run}
          class="small"
          aria-label="Replay {run.place.label.lower_ascii()}: {run.story()}"
        />
      </li>
    }
  </ol>
}
