// The page's title, and the buttons that apply to the whole design.
import icons { Icon }
import locale
import uploads
import widgets/menus
import ../rules/examples { Example }
import ../state/files
import ../state/shelf
import ../state/studio

pub view Masthead(on.help) {
  <header class="masthead">
    <hgroup>
      <h1>"Ceiling Reflector Shaper"</h1>
      <p>"Bend the panels until every row hears an early reflection, and none hears an echo."</p>
    </hgroup>
    <div class="row tools">
      <menus.Menu>
        view label() { "Examples" <Icon name={icons.chevron_down}/> }
        for example in Example.all {
          <menus.MenuItem on.click={files.open_example(example)}>{example.title}</menus.MenuItem>
        }
        if not shelf.newest_first.is_empty() { <EarlierDesigns/> }
      </menus.Menu>
      <Tool label="Undo" disabled={not studio.can_undo} on.click={studio.undo()}>
        <Icon name={icons.undo_2}/>
      </Tool>
      <Tool label="Redo" disabled={not studio.can_redo} on.click={studio.redo()}>
        <Icon name={icons.redo_2}/>
      </Tool>
      <uploads.FileButton
        class="ghost icon"
        aria-label="Open a file"
        data-tip="Open a file"
        accept=".json"
        multiple={false}
        on.files={for file in value { files.open(file) }}
      >
        <Icon name={icons.folder_open}/>
      </uploads.FileButton>
      <Tool label="Save to a file" on.click={files.save()}><Icon name={icons.save}/></Tool>
      <Tool label="Print" on.click={Window.print()}><Icon name={icons.printer}/></Tool>
      <Tool label="How it works" on.click={on.help()}><Icon name={icons.info}/></Tool>
    </div>
  </header>
}

view EarlierDesigns() {
  <menus.Submenu popup_class="earlier-designs">
    view label() { "Your earlier designs" }
    for i, it in shelf.newest_first key i {
      hall = it.design.hall
      <menus.MenuItem on.click={files.open_earlier(it.design)}>
        "{locale.date_time(it.at)}: {hall.seating.rows} rows, {hall.panels.size.with_noun("panel", "panels")}"
      </menus.MenuItem>
    }
  </menus.Submenu>
}

view Tool(label: Literal, children: view(), ...button) {
  <button ... class="ghost icon" aria-label={label} data-tip={label}>children()</button>
}
