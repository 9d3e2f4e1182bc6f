// The notebooks, which are kept in this browser.
import page
import storage
import ./rules/change { Change }
import ./rules/example
import ./rules/notebook { Notebook, Occasion }

pub const example_id = "example"

live store = storage.records<Notebook>("notebooks")

pub live notebooks = @store.all
pub live is_loading = @store.is_loading
pub live is_unavailable = @store.is_unavailable
pub live unreadable_count = @store.unreadable.size

// Returns the new notebook's id.
pub fn add(take notebook: Notebook) -> Text {
  id = page.uuid()
  @store.set(id, notebook)
  id
}

pub fn add_example() {
  if not @notebooks.has(example_id) { @store.set(example_id, example.notebook(Clock.now())) }
}

pub fn change(id: Str, wanted: Change) {
  occasion = Occasion { now: Clock.now(), seed: Random.below(1 << 30) }
  @store.change(id, notebook => notebook.apply(wanted, occasion))
}

pub fn remove(id: Str) { @store.remove(id) }
