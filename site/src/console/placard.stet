// What the guide says, and what a visitor might try next.
import ../advice { Advice }
import ../remark { Remark, Suggestion, Topic }

// In a shift, the advice takes the place of the remark's own suggestion.
pub view Placard(said: Remark, advice: Advice?) {
  <section class="placard" role="status">
    <Words
      topic={said.topic}
      last_line={
        if advice is some(given) { advice_line(given) } else { suggestion_line(said.suggestion) }
      }
    />
    // Every remark lies unseen behind it, so the placard always has the height of the longest, and
    // the controls below don't move under a visitor's hand.
    for topic in Topic.all {
      for suggestion in topic.suggestions {
        <Words
          topic={topic}
          last_line={suggestion_line(suggestion)}
          class="unseen"
          aria-hidden="true"
        />
      }
    }
  </section>
}

view Words(topic: Topic, last_line: Str, ...div) {
  <div ...>
    <h2>{headline(topic)}</h2>
    <p>{explanation(topic)}</p>
    <p class="suggestion">{last_line}</p>
  </div>
}

table headline(topic: Topic) -> Str {
  :missing_trunk => "One trunk is missing"
  :calm          => "A quiet evening"
  :news          => "Have you heard?"
  :filling       => "The lines are filling"
  :wire_enough   => "Wire enough, for now"
  :jammed        => "Tipped into overload"
  :holding_back  => "Holding a few wires back"
  :cleared       => "Straight through"
  :spare_reserve => "A reserve in waiting"
  :no_detours    => "Direct, or not at all"
  :strained      => "Not everyone gets through"
  :swamped       => "Too little copper"
}

table explanation(topic: Topic) -> Str {
  :missing_trunk => "Each gold strand is a direct call. Orchard has no line to Butterfield, so their calls detour, in violet, and hold two wires each."
  :calm          => "With wires to spare, detours are a kindness. A call that finds its own link full just goes around."
  :news          => "A whole town is on the telephone. When its own links fill, the overflow spills onto everyone else's."
  :filling       => "Each detour takes a wire from two other links. When those fill up, their own calls have to detour too."
  :wire_enough   => "Even this many callers nearly always find a direct wire, so the routing hardly matters. But all that copper has to be paid for."
  :jammed        => "Detours are breeding detours. Each red cross is a busy signal, and there are more of them than if nobody could detour at all."
  :holding_back  => "The last free wires on each link, in green, are now for direct calls only. Detours that are already up may finish."
  :cleared       => "The same wires and the same callers, yet fewer are turned away. Refusing one detour leaves room for two direct calls."
  :spare_reserve => "While there's room, a small reserve costs almost nothing. A large one refuses detours that would have done no harm."
  :no_detours    => "A call whose link is full is now refused, even with idle wires all around it. That's wasteful, but it can't tangle."
  :strained      => "Even with detours, more than one call in ten has been refused. A detour needs a spare wire on two other links."
  :swamped       => "There are far more calls than their own links can carry, and clever routing is no substitute for wire."
}

table suggestion_line(suggestion: Suggestion) -> Str {
  :patch_missing_trunk => "Drag from Orchard to Butterfield to patch it."
  :start_rush          => "Now start a rush."
  :tap_trunk           => "Tap a trunk to see who holds its wires."
  :take_out_wires      => "Take some wires out, and see where it tips."
  :set_reserve         => "Reserve two or three wires for direct calls."
  :watch_violet        => "Watch the violet give way to gold."
  :lower_reserve       => "Try a smaller reserve."
  :compare_figures     => "Compare the three figures."
  :drop_reserve        => "Try taking the reserve away again."
  :allow_detours       => "Allow detours, and try a reserve."
  :add_wires           => "Drag between exchanges to add wires."
}

// Each fits on one line, so none makes the placard taller.
table advice_line(advice: Advice) -> Str {
  :allow_detours => "Allow detours, and try a reserve."
  :patch_gap     => "Drag along an empty link to patch it."
  :wire_harbor   => "Drag from Harbor to give it more wire."
  :reserve       => "Set the reserve to two or three wires."
  :wire_anywhere => "Drag to lay what's left on the drum."
  :hold_steady   => "Keep the reserve where it is."
}
