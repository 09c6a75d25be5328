// What has happened so far.
import ./performance

pub view IncidentBook() {
  live runs = performance.now.incidents.runs

  if @runs.is_empty() {
    <p class="nothing">"Nothing has given way yet. Try a deeper bow."</p>
  }
  <ol class="incidents" aria-label="Incidents">
    for run in @runs {
      <li><strong>{run.place.label}</strong>" "<span>{run.story()}</span></li>
    }
  </ol>
}
