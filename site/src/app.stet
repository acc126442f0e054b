// The page's frame: the case's caption, and the screen that's chosen.
import icons { Icon }
import site
import ./store
import ./views/papers_screen { PapersScreen }

const config = site.Config { base: "./" }

view Page() {
  <div class="app">
    <Masthead/>
    <main><PapersScreen/></main>
  </div>
}

view Masthead() {
  live caption = store.case.caption

  <header class="masthead">
    <span class="emblem"><Icon name={icons.scale}/></span>
    <hgroup>
      <p class="product">"Certificate of Service"</p>
      <h1>{@caption.title}</h1>
      <p>"{@caption.court_name} · No. {@caption.number}"</p>
    </hgroup>
  </header>
}
