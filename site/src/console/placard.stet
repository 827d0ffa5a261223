// What the guide says, and what a visitor might try next.
import ../advice { Advice }
import ../guide { Topic }

// In a shift, the advice takes the place of the topic's own suggestion.
pub view Placard(topic: Topic, advice: Advice?) {
  <section class="placard" role="status">
    <Remark topic={topic} advice={advice}/>
    // Every remark lies unseen behind it, so the placard always has the height of the longest, and
    // the controls below don't move under a visitor's hand.
    for other in Topic.all {
      <Remark topic={other} class="unseen" aria-hidden="true"/>
    }
  </section>
}

view Remark(topic: Topic, advice: Advice? = none, ...div) {
  <div ...>
    <h2>{headline(topic)}</h2>
    <p>{explanation(topic)}</p>
    <p class="suggestion">
      {if advice is some(given) { wording(given) } else { suggestion(topic) }}
    </p>
  </div>
}

table headline(topic: Topic) -> Str {
  :missing_trunk => "One trunk is missing"
  :calm          => "A quiet evening"
  :news          => "Have you heard?"
  :filling       => "The lines are filling"
  :wire_enough   => "Wire enough, for now"
  :jammed        => "Tipped into overload"
  :untangling or :large_reserve or :small_reserve => "Holding a few wires back"
  :cleared       => "Straight through"
  :spare_reserve => "A reserve in waiting"
  :no_detours    => "Direct, or not at all"
  :strained      => "Not everyone gets through"
  :swamped       => "Too little copper"
}

table explanation(topic: Topic) -> Str {
  :missing_trunk => "Each gold strand is a direct call. Orchard has no line to Butterfield, so their calls detour, in violet, and hold two wires each."
  :calm          => "With wires to spare, detours are a kindness. A call that finds its own link full just goes around."
  :news          => "A whole town is on the telephone. When its own links fill, the overflow spills onto everyone else's."
  :filling       => "Each detour takes a wire from two other links. When those fill up, their own calls have to detour too."
  :wire_enough   => "Even this many callers nearly always find a direct wire, so the routing hardly matters. But all that copper has to be paid for."
  :jammed        => "Detours are breeding detours. Each red cross is a busy signal, and there are more of them than if nobody could detour at all."
  :untangling or :large_reserve or :small_reserve => "The last free wires on each link, in green, are now for direct calls only. Detours that are already up may finish."
  :cleared       => "The same wires and the same callers, yet fewer are turned away. Refusing one detour leaves room for two direct calls."
  :spare_reserve => "While there's room, a small reserve costs almost nothing. A large one refuses detours that would have done no harm."
  :no_detours    => "A call whose link is full is now refused, even with idle wires all around it. That's wasteful, but it can't tangle."
  :strained      => "Even with detours, more than one call in ten has been refused. A detour needs a spare wire on two other links."
  :swamped       => "There are far more calls than their own links can carry, and clever routing is no substitute for wire."
}

table suggestion(topic: Topic) -> Str {
  :missing_trunk          => "Drag from Orchard to Butterfield to patch it."
  :calm or :spare_reserve => "Now start a rush."
  :news or :filling       => "Tap a trunk to see who holds its wires."
  :wire_enough            => "Take some wires out, and see where it tips."
  :jammed                 => "Reserve two or three wires for direct calls."
  :untangling             => "Watch the violet give way to gold."
  :large_reserve          => "Try a smaller reserve."
  :small_reserve          => "Compare the three figures."
  :cleared                => "Try taking the reserve away again."
  :no_detours             => "Allow detours, and try a reserve."
  :strained or :swamped   => "Drag between exchanges to add wires."
}

// Each fits on one line, so none makes the placard taller.
table wording(advice: Advice) -> Str {
  :allow_detours => "Allow detours, and try a reserve."
  :patch_gap     => "Drag along an empty link to patch it."
  :wire_harbor   => "Drag from Harbor to give it more wire."
  :reserve       => "Set the reserve to two or three wires."
  :wire_anywhere => "Drag to lay what's left on the drum."
  :hold_steady   => "Keep the reserve where it is."
}
