import widgets/tabs

import ../state/desk { Section }
import ./book { Book }
import ./characters { Characters }
import ./editions { Editions }
import ./meetings { Meetings }
import ./outline { Outline }

pub view Editor() {
  <section class="editor" aria-label="Editor">
    <tabs.Tabs
      id="sections"
      class="sections"
      aria-label="Parts of the guide"
      items={Section.all}
      selected={desk.section}
      on.select={desk.show(value)}
    >
      view label(section) { {section.label} }
    </tabs.Tabs>
    <tabs.Panel id="sections" class="panel" key={desk.section}>
      match desk.section {
        :notes => <Outline/>
        :characters => <Characters/>
        :editions => <Editions/>
        :meetings => <Meetings/>
        :book => <Book/>
      }
    </tabs.Panel>
  </section>
}
