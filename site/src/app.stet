// The page's frame: the case's caption, and the screen that's chosen.
import icons { Icon }
import site
import widgets/tabs
import widgets/toasts
import widgets/tooltips
import ./forms/editor { OpenForm }
import ./navigation { Screen }
import ./store
import ./views/calendar_screen { CalendarScreen }
import ./views/papers_screen { PapersScreen }
import ./views/people_screen { PeopleScreen }

const config = site.Config { base: "./" }

view Page() {
  <div class="app">
    <Masthead/>
    <main>
      <tabs.Tabs
        id="screens"
        aria-label="Screens"
        items={Screen.all}
        selected={navigation.screen}
        on.select={navigation.show(value)}
      >
        view label(screen) { {screen.label} }
      </tabs.Tabs>
      <tabs.Panel id="screens">
        match navigation.screen {
          :papers => <PapersScreen/>
          :people => <PeopleScreen/>
          :calendar => <CalendarScreen/>
        }
      </tabs.Panel>
    </main>
    <OpenForm/>
    <toasts.ToastList/>
    <tooltips.Tooltips/>
  </div>
}

view Masthead() {
  live caption = store.case.caption

  <header class="masthead">
    <span class="emblem"><Icon name={icons.scale}/></span>
    <hgroup>
      <p class="product">"Certificate of Service"</p>
      <h1>{@caption.title}</h1>
      <p>"{@caption.court_name} · No. {@caption.number}"</p>
    </hgroup>
    <div class="tools">
      <button
        class="ghost icon"
        aria-label="Undo last change"
        data-tip="Undo"
        disabled={not store.can_undo}
        on.click={store.undo()}
      >
        <Icon name={icons.undo_2}/>
      </button>
      <button
        class="ghost icon"
        aria-label="Redo"
        data-tip="Redo"
        disabled={not store.can_redo}
        on.click={store.redo()}
      >
        <Icon name={icons.redo_2}/>
      </button>
    </div>
  </header>
}
