// What the guide can say. console/placard.stet has the words.

// A topic gives a remark its headline and its text, and a suggestion gives its last line.
pub data Remark { topic: Topic, suggestion: Suggestion }

pub type Suggestion =
  | patch_missing_trunk
  | start_rush
  | tap_trunk
  | take_out_wires
  | set_reserve
  | watch_violet
  | lower_reserve
  | compare_figures
  | drop_reserve
  | allow_detours
  | add_wires

// The suggestions that can go with each topic.
pub table Topic | suggestions: [Suggestion] {
  missing_trunk | [:patch_missing_trunk]
  calm          | [:start_rush]
  news          | [:tap_trunk]
  filling       | [:tap_trunk]
  wire_enough   | [:take_out_wires]
  jammed        | [:set_reserve]
  holding_back  | [:watch_violet, :lower_reserve, :compare_figures]
  cleared       | [:drop_reserve]
  spare_reserve | [:start_rush]
  no_detours    | [:allow_detours]
  strained      | [:add_wires]
  swamped       | [:add_wires]
}

// How much of a remark the visitor sees. In a shift, its advice takes the suggestion's place.
pub type Showing = whole_remark | topic_only

// A remark counts as a new one if the part that's showing differs.
pub fn Remark.is_new_after(self, earlier: Remark, showing: Showing) -> Bool {
  match showing {
    :whole_remark => self != earlier
    :topic_only => @topic != earlier.topic
  }
}
