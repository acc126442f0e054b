// The case's caption, and the commands that apply to the whole case.
import icons { Icon }
import widgets/menus
import ../forms/editor
import ../forms/files
import ../store

pub view Masthead() {
  live caption = store.case.caption

  <header class="masthead">
    <span class="emblem"><Icon name={icons.scale}/></span>
    <hgroup>
      <p class="product">"Certificate of Service"</p>
      <h1>{@caption.title}</h1>
      <p>"{@caption.court_name} · No. {@caption.number}"</p>
    </hgroup>
    <div class="tools">
      <button
        class="ghost icon"
        aria-label="Undo last change"
        data-tip="Undo"
        disabled={not store.can_undo}
        on.click={store.undo()}
      >
        <Icon name={icons.undo_2}/>
      </button>
      <button
        class="ghost icon"
        aria-label="Redo"
        data-tip="Redo"
        disabled={not store.can_redo}
        on.click={store.redo()}
      >
        <Icon name={icons.redo_2}/>
      </button>
      <CaseMenu/>
    </div>
  </header>
}

view CaseMenu() {
  <menus.Menu class="ghost">
    view label() { "Case" <Icon name={icons.chevron_down}/> }
    <menus.MenuItem on.click={editor.show(:caption)}>"Case details…"</menus.MenuItem>
    <menus.MenuItem on.click={files.save_to_file()}>"Save to a file"</menus.MenuItem>
    <menus.MenuItem on.click={editor.show(:open_case)}>"Open a case…"</menus.MenuItem>
    <menus.MenuItem on.click={editor.show(:new_case)}>"New case…"</menus.MenuItem>
  </menus.Menu>
}
