// The exchanges' names, which lie over the map.
import page
import ../exchanges { Exchange }
import ../layout { Layout }

// These buttons are for the keyboard. A pointer passes through to the map, which finds them.
pub view Nameplates(map: Layout, are_locked: Bool, on.press: Exchange) {
  for town in 0..exchanges.exchange_count {
    at = map.nameplate(town) * 100
    purpose = "Spread some news in {exchanges.name(town)}"
    <button
      id="nameplate-{town}"
      class="nameplate"
      aria-label={purpose}
      data-tip={purpose}
      disabled={are_locked}
      style.--across="{at.x}%"
      style.--down="{at.y}%"
      on.click={on.press(town)}
    >
      // A test's browser turns text-transform off between looks, which would shrink the plate.
      {exchanges.name(town).upper_ascii()}
    </button>
  }
}

// The plates are measured, since the style sheet sizes them and keeps them on the map. Where two
// overlap, the later one is on top.
pub fn name_under(event: PointerEvent) -> Exchange? {
  for town in reverse 0..exchanges.exchange_count {
    plate = page.rect("#nameplate-{town}") else continue
    (x, y) = (event.client_x - plate.x, event.client_y - plate.y)
    if 0.0 <= x <= plate.width and 0.0 <= y <= plate.height { return town }
  }

  none
}
