// Ticking objects in a table. data_table's own selection is cleared by a search, and this isn't.
import ../../src/progress { ObjectSummary }

// `objects` has all that the screen lists, whatever the search.
pub helper ticks(objects: [ObjectSummary]) {
  var ticked = Set<Text>()
  live listed = Set.of(objects.map(object => object.id))
  pub live ids = @ticked.intersection(@listed)

  // An object that leaves the list isn't ticked if it comes back.
  task forget_those_that_left {
    restart on @listed

    @ticked = @ids
  }

  pub fn set(changed: [Text], is_ticked: Bool) {
    for id in changed {
      if is_ticked { @ticked.add(id) } else { @ticked.swap_remove(id) }
    }
  }

  pub fn clear() { @ticked = Set() }
}

pub view Tick(object: ObjectSummary, chosen: ticks) {
  <label class="tick">
    <input
      type="checkbox"
      aria-label="Choose {object.number}"
      checked={chosen.ids.has(object.id)}
      on.change={chosen.set([object.id], checked)}
    />
  </label>
}

// `matching` has the ids of the objects that pass the search and the filters, on every page.
pub view ChoiceBar(chosen: ticks, matching: [Text], children: view()) {
  <div class="row choice-bar">
    <strong role="status">"{chosen.ids.size} chosen"</strong>
    <button class="ghost" disabled={matching.is_empty()} on.click={chosen.set(matching, true)}>
      "Choose all {matching.size}"
    </button>
    if not chosen.ids.is_empty() {
      <button class="ghost" on.click={chosen.clear()}>"Untick all"</button>
    }
    <div class="row end">children()</div>
  </div>
}
