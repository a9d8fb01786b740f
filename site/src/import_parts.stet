// What the two import screens share.
import calls { CallError }
import icons { Icon }
import uploads
import ../../share/sheet { Column, Rows }

// `number` counts the files that have been chosen, so that each starts afresh, with no ticks.
pub data Chosen { number: Int, name: Text, rows: Rows }

// `on.choose` hears none as soon as a file is picked, so that no other file's preview stays up.
pub view FileChooser(children: view(), columns: List<Column>, is_locked: Bool, on.choose: Chosen?) {
  var refusal: Text? = none
  var count = 0

  action open(files: List<File>) {
    restart if running

    if is_locked { return }
    file = files.first() else return
    name = Files.name(file)
    @refusal = none
    on.choose(none)
    text = await Files.read_text(file) else {
      @refusal = "{name} can't be imported. It isn't UTF-8 text, so save it as CSV UTF-8."
      return
    }

    rows = sheet.read(text, columns) catch refused {
      @refusal = "{name} can't be imported. {refused.why}"
      return
    }

    @count += 1
    await on.choose(Chosen { number: @count, name, rows })
  }

  <uploads.DropZone class="card row spread chooser" on.files={open(value)}>
    <p class="muted">children()</p>
    <uploads.FileButton
      accept=".csv,text/csv"
      multiple={false}
      disabled={is_locked}
      on.files={open(value)}
    >
      <Icon name={icons.upload}/>"Choose a CSV file"
    </uploads.FileButton>
  </uploads.DropZone>
  if @refusal is some(why) { <p class="alert danger" role="alert">{why}</p> }
}

// Previews a file, and confirms it by the preview's fingerprint. The preview doesn't follow other
// people's changes. It's costly, and what staff confirm has to be what they've read.
pub helper import_steps<Preview: Copy + Owned, Done: Copy + Owned>(
  fetch_preview: later fn() -> Preview fails CallError,
  save: later fn(Text) -> Done fails CallError,
  on.imported: Done,
) {
  // The last preview to have come. It stops being current as soon as another is asked for.
  pub var shown: Preview? = none
  pub var is_current = false

  // Why the last confirmation was refused, and why there's no current preview.
  pub var refusal: Text? = none
  pub var failure: Text? = none

  pub action refresh() {
    restart if running

    (@is_current, @failure) = (false, none)
    @shown = await fetch_preview() catch error {
      @failure = error.message
      return
    }

    @is_current = true
  }

  pub fn confirm(fingerprint: Text) {
    @refusal = none
    done = await save(fingerprint) catch error {
      if error.kind is not :invalid { fail error }
      @refusal = error.message
      refresh()
      return
    }

    await on.imported(done)
  }

  task first_preview { refresh() }
}

pub view Notices<Preview: Copy + Owned, Done: Copy + Owned>(steps: import_steps<Preview, Done>) {
  if steps.refusal is some(why) {
    <p class="alert warning" role="alert">
      if steps.is_current { "{why} Check this new preview, and confirm it again." } else { "{why}" }
    </p>
  }
  if steps.failure is some(why) {
    <p class="alert danger" role="alert">
      <span>"The preview couldn't be worked out. {why}"</span>
      <button class="small end" on.click={steps.refresh()}>"Try again"</button>
    </p>
  }
}

pub view Attention(count: Int) {
  <div><dt>"Need attention"</dt><dd class.warning={count > 0}>{count.with_commas()}</dd></div>
}
