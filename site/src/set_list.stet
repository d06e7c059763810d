// The sets that the search found, in the order of the chosen ranking.
import ./calendar
import ./desk
import ./group_parts { SpreadGauges, hue }
import ./groups
import ./hold_dialog
import ./ranking { Priority }
import ./sets { MatchedSet }

table title(priority: Priority) -> Str {
  :tightest => "Tightest first"
  :oldest   => "Oldest first"
}

table explanation(priority: Priority) -> Str {
  :tightest => "Each set is the closest match that's left."
  :oldest   => "Each set clears the oldest stock that's left."
}

pub view SetList() {
  <section class="results" aria-label="Sets" tabindex="-1">
    <div class="segmented" role="group" aria-label="Ranking">
      for priority in Priority.all { <RankingChoice priority={priority}/> }
    </div>
    if desk.plan.sets.is_empty() {
      <p class="empty">{why_none()}</p>
    } else {
      <small class="muted">
        "{explanation(desk.priority)} Bars show how much of each allowed spread it uses."
      </small>
    }
    <ol>
      for position, set in desk.plan.sets key position { <SetCard rank={position + 1} set={set}/> }
    </ol>
  </section>
}

fn why_none() -> Text {
  if desk.pool.candidates.size < desk.order.size {
    "Too few modules qualify for a set of {desk.order.size}. Lower the minimum capacity, or ask for a smaller set."
  } else {
    "No {desk.order.size} of these modules are alike enough. Widen a spread, or ask for a smaller set."
  }
}

// The two rankings group the stock differently, so each has a count of its own.
view RankingChoice(priority: Priority) {
  live count = desk.set_count(desk.order.model, priority)

  <button aria-pressed={desk.priority == priority} on.click={desk.choose_priority(priority)}>
    "{title(priority)} "
    <span class="muted">"({@count})"</span>
  </button>
}

// It's lit by Tab, and not by the focus, which also comes back here after each hold.
view SetCard(rank: Int, set: MatchedSet) {
  <li
    class="card set tinted"
    class.lit={groups.is_lit("{rank}")}
    style.--hue={hue(rank)}
    on.pointerenter={groups.light("{rank}")}
    on.pointerleave={groups.dim()}
    on.keyup={if event.key == "Tab" { groups.light("{rank}") }}
    on.focusout={groups.dim()}
  >
    <header>
      <h3 class="rank"><span class="sr-only">"Set "</span>{rank}</h3>
      <div>
        <group_parts.Batteries filled={set.members.size}/>
        <small class="muted age">
          "{set.average_age(calendar.today).with_noun("day", "days")} in stock on average"
        </small>
      </div>
      <button class="small" aria-label="Hold set {rank}" on.click={hold_dialog.open(rank, set)}>
        "Hold…"
      </button>
    </header>
    <SpreadGauges set={set}/>
  </li>
}
