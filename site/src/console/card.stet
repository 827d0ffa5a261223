// The card, which gives a finished shift's score.
import icons { Icon }
import ../double_press { OnceButton }
import ../experiment { Contender }
import ../score { Score, Stars, target_percent }
import ./legend

// The card takes the focus, and not one of its buttons, which a key meant for the shift might
// press.
pub view Card(score: Score, best: Int, on.try_again, on.close) {
  live stars = score.stars()

  <section class="shift-card" aria-label="Your result" tabindex="-1" autofocus>
    <header>
      <h2>{verdict(@stars)}</h2>
      <div class="stars" aria-hidden="true">
        for star in 1..=3 {
          <span class.earned={star <= @stars}><Icon name={icons.star}/></span>
        }
      </div>
    </header>
    <p class="dialed">"Of {score.dialed.with_commas()} calls dialed, these were turned away:"</p>
    <dl>
      for who in Contender.all {
        <Count who={who} refused={score.turned_away(who)} dialed={score.dialed}/>
      }
    </dl>
    if next_star(@stars) is some(goal) { <p class="goal">{goal}</p> }
    <p class="best">"Your best: {best.with_commas()} turned away"</p>
    <div class="buttons">
      <OnceButton class="primary" on.press={on.try_again()}>"Try again"</OnceButton>
      <OnceButton on.press={on.close()}>"Close"</OnceButton>
    </div>
  </section>
}

view Count(who: Contender, refused: Int, dialed: Int) {
  <div class={who.name} style.color={legend.color(who)}>
    <dt>{legend.label(who)}</dt>
    <dd>{refused.with_commas()}</dd>
    <dd>"{(100.0 * F64(refused) / F64(dialed)).to_fixed(1)}%"</dd>
  </div>
}

table verdict(stars: Stars) -> Str {
  0 => "No star yet"
  1 => "One star"
  2 => "Two stars"
  3 => "Three stars"
}

table next_star(stars: Stars) -> Text? {
  0 => "The first star takes fewer than with generous detours."
  1 => "The second star takes fewer than both of the others."
  2 => "The third star takes under {target_percent}%."
  3 => none
}
