// The two notices that can lie over the map. Neither catches a press.

pub view Notices(warns_of_empty_drum: Bool, countdown: Int?) {
  if warns_of_empty_drum { <p class="notice" role="alert">"The drum is empty"</p> }

  // A screen reader says the whole notice once, and after that only the seconds.
  if countdown is some(seconds) {
    <p class="notice" role="alert" aria-atomic="false">
      "Starting over in "
      <strong>{seconds.with_noun("second", "seconds")}</strong>
      ". "
      <span>"Touch anything to carry on."</span>
    </p>
  }
}
