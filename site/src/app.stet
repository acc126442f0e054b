// The page's frame: the case's caption, and the screen that's chosen.
import site
import widgets/tabs
import widgets/toasts
import widgets/tooltips
import ./forms/editor { OpenForm }
import ./forms/files
import ./navigation { Screen }
import ./store
import ./views/calendar_screen { CalendarScreen }
import ./views/masthead { Masthead }
import ./views/papers_screen { PapersScreen }
import ./views/people_screen { PeopleScreen }
import ./views/rules_screen { RulesScreen }

const config = site.Config { base: "./" }

// No handler sends the case, or anything else, anywhere.
claim never uses network

view Page() {
  <div class="app">
    <Masthead/>
    <Introduction/>
    <main>
      <tabs.Tabs
        id="screens"
        aria-label="Screens"
        items={Screen.all}
        selected={navigation.screen}
        on.select={navigation.show(value)}
      >
        view label(screen) { {screen.label} }
      </tabs.Tabs>
      <tabs.Panel id="screens">
        match navigation.screen {
          :papers => <PapersScreen/>
          :people => <PeopleScreen/>
          :calendar => <CalendarScreen/>
          :rules => <RulesScreen/>
        }
      </tabs.Panel>
    </main>
    <OpenForm/>
    <toasts.ToastList/>
    <tooltips.Tooltips/>
  </div>
}

view Introduction() {
  if store.is_unstored {
    <p class="introduction unstored" role="alert">
      "This browser couldn’t store your latest changes, so they’ll be lost when this page is closed. "
      <button class="link" on.click={files.save_to_file()}>"Save the case to a file"</button>
    </p>
  } else if store.is_unreadable {
    <p class="introduction unreadable" role="alert">
      "The case saved in this browser couldn’t be read, so this is the sample. If you have it in a file, open that from the Case menu."
    </p>
  } else if store.is_sample {
    <p class="introduction">
      "This is a sample case. Put the mistakes in its motion right to get the certificate, or "
      <button class="link" on.click={editor.show(:new_case)}>"start your own case"</button>
      ". Everything stays in this browser."
    </p>
  }
}
