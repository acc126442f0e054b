// The page's frame: the case's caption, and the screen that's chosen.
import icons { Icon }
import site
import widgets/toasts
import widgets/tooltips
import ./forms/editor { OpenForm }
import ./store
import ./views/papers_screen { PapersScreen }

const config = site.Config { base: "./" }

view Page() {
  <div class="app">
    <Masthead/>
    <main><PapersScreen/></main>
    <OpenForm/>
    <toasts.ToastList/>
    <tooltips.Tooltips/>
  </div>
}

view Masthead() {
  live caption = store.case.caption

  <header class="masthead">
    <span class="emblem"><Icon name={icons.scale}/></span>
    <hgroup>
      <p class="product">"Certificate of Service"</p>
      <h1>{@caption.title}</h1>
      <p>"{@caption.court_name} · No. {@caption.number}"</p>
    </hgroup>
    <div class="tools">
      <button
        class="ghost icon"
        aria-label="Undo last change"
        data-tip="Undo"
        disabled={not store.can_undo}
        on.click={store.undo()}
      >
        <Icon name={icons.undo_2}/>
      </button>
      <button
        class="ghost icon"
        aria-label="Redo"
        data-tip="Redo"
        disabled={not store.can_redo}
        on.click={store.redo()}
      >
        <Icon name={icons.redo_2}/>
      </button>
    </div>
  </header>
}
