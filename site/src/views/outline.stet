// The whole guide in the book's order, with a line wherever a meeting stops.
import icons { Icon }
import widgets/menus

import ../rules/passage { Passage }
import ../rules/printings { Printings }
import ../state/desk
import ../state/notebook
import ../state/store
import ./blanks { Blanks }
import ./note_card { NoteCard }

pub view Outline() {
  for index, title in desk.guide.chapter_titles key index {
    chapter = index + 1
    meeting = desk.guide.schedule.meeting_for(chapter)
    <Chapter chapter={chapter} title={title}/>
    if desk.guide.schedule.bookmark(meeting) == chapter {
      <p class="bookmark" class.chosen={meeting == desk.meeting}>
        <b>"Meeting {meeting + 1} stops here"</b>
        if meeting == desk.meeting and desk.handout.next is not none {
          <span>"Nothing below is on its handout."</span>
        }
      </p>
    }
  }
}

view Chapter(chapter: Int, title: Passage) {
  <section
    id="chapter-{chapter}"
    class="chapter"
    class.unread={chapter > desk.handout.last_chapter}
  >
    <header>
      <h2><span class="sr-only">"Chapter "</span>"{chapter}"</h2>
      <ChapterTitle chapter={chapter} title={title}/>
      <AddButtons chapter={chapter}/>
    </header>
    <TitleBlanks chapter={chapter} title={title}/>
    for note in desk.all_notes.filter(note => note.chapter == chapter) { <NoteCard note={note}/> }
  </section>
}

pub view ChapterTitle(chapter: Int, title: Passage, ...input) {
  <input
    aria-label="Title of chapter {chapter}"
    placeholder="Chapter {chapter}"
    value={title.text}
    on.input={store.change(
      guide => guide.set_chapter_title(chapter, title.reworded(value)),
      origin: :chapter_title(chapter),
    )}
    ...
  />
}

pub view TitleBlanks(chapter: Int, title: Passage) {
  <Blanks
    passage={title}
    printings={Printings.of_title(desk.guide, chapter)}
    on.change={store.change(guide => guide.set_chapter_title(chapter, value))}
  />
}

view AddButtons(chapter: Int) {
  <div class="adders">
    <menus.Menu
      class="ghost small character"
      aria-label="Add a character note to chapter {chapter}"
    >
      view label() { <Icon name={icons.plus}/>"Character" }
      <menus.MenuItem
        on.click={notebook.add(chapter, :character(desk.guide.newcomer(), Passage("")))}
      >
        "Someone new"
      </menus.MenuItem>
      for person in desk.people {
        <menus.MenuItem on.click={notebook.add(chapter, :character(person, Passage("")))}>
          {desk.full_name(person)}
        </menus.MenuItem>
      }
    </menus.Menu>
    <button
      class="ghost small quotation"
      aria-label="Add a quotation to chapter {chapter}"
      on.click={notebook.add(chapter, :quotation(none))}
    >
      <Icon name={icons.plus}/>"Quotation"
    </button>
    <button
      class="ghost small question"
      aria-label="Add a question to chapter {chapter}"
      on.click={notebook.add(chapter, :question)}
    >
      <Icon name={icons.plus}/>"Question"
    </button>
  </div>
}
