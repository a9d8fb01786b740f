// What the two import screens share.
import icons { Icon }
import uploads
import ../../share/sheet { Column, Rows }

// `number` counts the files that have been chosen, so that each starts afresh, with no ticks.
pub data Chosen { number: Int, name: Text, rows: Rows }

// `on.choose` hears none as soon as a file is picked, so that no other file's preview stays up.
pub view FileChooser(children: view(), columns: List<Column>, is_locked: Bool, on.choose: Chosen?) {
  var refusal: Text? = none
  var count = 0

  action open(files: List<File>) {
    restart if running

    if is_locked { return }
    file = files.first() else return
    name = Files.name(file)
    @refusal = none
    on.choose(none)
    text = await Files.read_text(file) else {
      @refusal = "{name} can't be imported. It isn't UTF-8 text, so save it as CSV UTF-8."
      return
    }

    rows = sheet.read(text, columns) catch refused {
      @refusal = "{name} can't be imported. {refused.why}"
      return
    }

    @count += 1
    await on.choose(Chosen { number: @count, name, rows })
  }

  <uploads.DropZone class="card row spread chooser" on.files={open(value)}>
    <p class="muted">children()</p>
    <uploads.FileButton
      accept=".csv,text/csv"
      multiple={false}
      disabled={is_locked}
      on.files={open(value)}
    >
      <Icon name={icons.upload}/>"Choose a CSV file"
    </uploads.FileButton>
  </uploads.DropZone>
  if @refusal is some(why) { <p class="alert danger" role="alert">{why}</p> }
}

// `refusal` says why the last confirmation was refused, and `failure` why there's no fresh preview.
pub view Notices(refusal: Text?, failure: Text?, is_current: Bool, on.retry) {
  if refusal is some(why) {
    <p class="alert warning" role="alert">
      if is_current { "{why} Check this new preview, and confirm it again." } else { "{why}" }
    </p>
  }
  if failure is some(why) {
    <p class="alert danger" role="alert">
      <span>"The preview couldn't be worked out. {why}"</span>
      <button class="small end" on.click={on.retry()}>"Try again"</button>
    </p>
  }
}

pub view Attention(count: Int) {
  <div><dt>"Need attention"</dt><dd class.warning={count > 0}>{count.with_commas()}</dd></div>
}
