// The notebooks, which are kept in this browser and used by one tab at a time.
import browser
import page
import storage
import ./keeping { Keeping }
import ./rules/change { Change }
import ./rules/example
import ./rules/notebook { Notebook, Occasion }

pub const example_id = "example"

const lock_name = "notebooks"

// Whether this tab may use the notebooks. It's `unguarded` in a browser that gives the page no
// locks, where nothing says whether there's another tab.
pub type Turn = asking | waiting | ours | unguarded

pub var turn = Turn.asking

// The browser frees the lock when its tab is closed, reloaded or crashes.
task take_turn {
  if not navigator.supports("locks") {
    @turn = :unguarded
    return
  }

  _ = await navigator.locks.request(lock_name, LockOptions(if_available: true), lock => {
    if lock is not none { await keep_turn() }
  }) catch _ {
    @turn = :unguarded
    return
  }

  @turn = :waiting
  _ = await navigator.locks.request(lock_name, _ => await keep_turn())
}

fn keep_turn() {
  @turn = :ours
  await until false
}

// This reads the notebooks from the device, so it's only opened once the tab has its turn. A copy
// that was read sooner could lack the last save of the tab before.
pub helper open_library() {
  // The page draws `has_failed` itself, since Stet's notice doesn't come back once it's dismissed.
  live store = storage.records<Notebook>("notebooks", shows_notice: false)

  pub live notebooks = @store.all
  pub live is_loading = @store.is_loading
  pub live is_unavailable = @store.is_unavailable
  pub live has_failed = @store.has_failed
  pub live unreadable_count = @store.unreadable.size

  // Returns the new notebook's id.
  pub fn add(take notebook: Notebook) -> Text {
    id = page.uuid()
    @store.set(id, notebook)
    id
  }

  pub fn add_example() {
    if @notebooks.has(example_id) or @store.unreadable.has(example_id) { return }
    @store.set(example_id, example.notebook(Clock.now()))
  }

  pub fn change(id: Str, wanted: Change) {
    occasion = this_occasion()
    @store.change(id, notebook => notebook.apply(wanted, occasion))
  }

  pub fn resume(id: Str) {
    if @notebooks.get(id)?.resumed(this_occasion()) is some(next) { @store.set(id, next) }
  }

  // Any save includes the changes that an earlier one failed to store.
  pub fn save_again() {
    if @notebooks.keys().first() is some(id) {
      @store.change(id, _ => {})
    }
  }

  pub fn remove(id: Str) { @store.remove(id) }
}

fn this_occasion() -> Occasion { Occasion { now: Clock.now(), seed: Random.below(1 << 30) } }

pub data BrowserKeeping {}

pub BrowserKeeping is Keeping {
  fn earlier_answer(self) -> Keeping.earlier_answer {
    if not can_keep() { return :not_agreed }
    is_agreed = await navigator.storage.persisted() catch _ { return :not_agreed }
    if is_agreed { :agreed } else { :not_agreed }
  }

  fn ask(self) -> Keeping.ask {
    if not can_keep() { return :not_agreed }
    is_agreed = await navigator.storage.persist() catch _ { return :not_agreed }
    if is_agreed { :agreed } else { :not_agreed }
  }
}

fn can_keep() -> Bool {
  navigator.supports("storage") and navigator.storage.supports("persist")
}
