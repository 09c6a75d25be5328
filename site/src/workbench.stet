// The tailor's side of the page: the threads, and a gauge for each seam.
import ./paint/hints { mark_color }
import ./paint/seams { color_of }
import ./performance
import ./rules/pattern { Place, Spot }
import ./rules/seam { Fastening }
import ./rules/thread { Thread }

pub view Workbench() {
  live broken = performance.now.man.suit.broken_count()

  <Spools/>
  <header><h2>"Seams"</h2><small>"A full bar is a stitch at its limit."</small></header>
  <ul class="seams" aria-label="Seams">
    for place in Place.all { <SeamRow place={place}/> }
  </ul>
  <div class="repairs">
    <button type="button" class="primary" disabled={@broken == 0} on.click={performance.mend()}>
      if @broken == 0 { "Nothing to mend" } else { "Mend {@broken} with {performance.thread.name}" }
    </button>
    <button type="button" disabled={not performance.can_undo} on.click={performance.undo()}>
      "Undo"
    </button>
    <button type="button" on.click={performance.start_over()}>"New suit"</button>
  </div>
}

table character_of(thread: Thread) -> Str {
  :loose   => "Weak, but eases the other seams. Rips tick."
  :tight   => "Strong, until one stitch goes. Rips race."
  :elastic => "Stretches furthest, but tightens other seams."
}

view Spools() {
  <fieldset class="spools">
    <legend>"Thread"</legend>
    for thread in Thread.all {
      <label style.--thread={color_of(thread)}>
        <input
          type="radio"
          name="thread"
          checked={performance.thread == thread}
          on.change={performance.choose(thread)}
        />
        <span class="spool"></span>
        {thread.label}
      </label>
    }
    for thread in Thread.all {
      <p class.chosen={performance.thread == thread}>{character_of(thread)}</p>
    }
  </fieldset>
}

view SeamRow(place: Place) {
  live seam = performance.shown.suit.seam(place)
  live holding = place.count - @seam.broken_count()

  <li class.torn={@holding < place.count}>
    <div>
      <strong>{place.label}</strong>
      <small>"{@holding} of {place.count} holding, {@seam.only_thread()?.name else "mixed"}"</small>
    </div>
    <div class="gauge" aria-hidden="true" style.--mark={mark_color}>
      for at, fastening in @seam.fastenings key at {
        <LoadBar fastening={fastening} is_marked={performance.marked == Spot { place, at }}/>
      }
    </div>
    <button
      type="button"
      class="small"
      aria-label="Resew {place.label.lower_ascii()}"
      on.click={performance.resew(place)}
    >
      "Resew"
    </button>
  </li>
}

// A bar is full when its stitch is at its limit.
view LoadBar(fastening: Fastening, is_marked: Bool) {
  percent = min(fastening.load * 100 / fastening.limit, 100)

  <span
    class.broken={not fastening.is_holding()}
    class.marked={is_marked}
    class.full={percent == 100}
    style.--thread={color_of(fastening.thread)}
  >
    <span style.height="{percent}%"></span>
  </span>
}
