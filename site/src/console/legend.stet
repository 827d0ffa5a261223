// How the three networks are told apart, on the scoreboard and on the card.
import ../experiment { Contender }

pub table label(who: Contender) -> Str {
  :yours       => "Your network"
  :generous    => "With generous detours"
  :direct_only => "With no detours at all"
}

// Each twin has the color of the calls that set it apart. The variables are in style.css.
pub table color(who: Contender) -> Literal {
  :yours       => "var(--yours)"
  :generous    => "var(--detour)"
  :direct_only => "var(--direct)"
}
