// The book's cover and its table of contents.
import icons { Icon }
import widgets/toasts

import ../clicks
import ../rules/guide { Cover, WhyChapterStays }
import ../rules/passage { Passage }
import ../state/desk
import ../state/store
import ./outline { ChapterTitle, TitleBlanks }

pub view Book() {
  <div class="stack">
    <CoverFields cover={desk.guide.cover}/>
    <hgroup>
      <h2>"Chapters"</h2>
      <p>"Titles are optional. Paste a list of them to fill in several at once."</p>
    </hgroup>
    <div>
      for index, title in desk.guide.chapter_titles key index {
        <ChapterRow chapter={index + 1} title={title}/>
        <TitleBlanks chapter={index + 1} title={title}/>
      }
    </div>
    <div>
      <button on.click={insert(desk.guide.chapter_count() + 1)}>
        <Icon name={icons.plus}/>"Add a chapter at the end"
      </button>
    </div>
  </div>
}

view CoverFields(cover: Cover) {
  <hgroup>
    <h2>"The book"</h2>
    <p>"These head every handout and slip, just as they’re written."</p>
  </hgroup>
  <div class="cover">
    <label>
      "Title"
      <input
        value={cover.title}
        on.input={store.change(it => it.cover.title = copy value, origin: :book_title)}
      />
    </label>
    <label>
      "Author"
      <input
        value={cover.author}
        on.input={store.change(it => it.cover.author = copy value, origin: :author)}
      />
    </label>
    <label>
      "Library or group"
      <input
        value={cover.group}
        on.input={store.change(it => it.cover.group = copy value, origin: :group)}
      />
    </label>
  </div>
}

view ChapterRow(chapter: Int, title: Passage) {
  <div class="chapter-row">
    <span class="muted">"{chapter}"</span>
    <ChapterTitle
      id="title-{chapter}"
      chapter={chapter}
      title={title}
      on.paste={paste(chapter, event)}
    />
    <button
      class="ghost icon small"
      aria-label="Insert a chapter before chapter {chapter}"
      data-tip="Insert a chapter before this one"
      on.click={insert(chapter)}
    >
      <Icon name={icons.between_horizontal_start}/>
    </button>
    <button
      class="ghost icon small"
      aria-label="Remove chapter {chapter}"
      on.click={if clicks.is_first(event) { remove(chapter) }}
    >
      <Icon name={icons.trash_2}/>
    </button>
  </div>
}

fn insert(chapter: Int) {
  store.change(guide => guide.insert_chapter(chapter))
  Window.focus("title-{chapter}")
}

table explanation(reason: WhyChapterStays) -> Str {
  :has_notes       => "has notes pinned to it. Move or delete those first."
  :fills_a_meeting => "is all that its meeting reads, so it has to stay."
}

fn remove(chapter: Int) {
  if desk.guide.why_chapter_stays(chapter) is some(reason) {
    return toasts.show("Chapter {chapter} {explanation(reason)}", kind: :warning)
  }

  store.change(guide => guide.remove_chapter(chapter))
}

// The book grows if the list runs past its end.
fn paste(first: Int, pasted: TextEvent) {
  titles: List<Text> =
    pasted.text.lines().filter(line => not line.is_blank()).map(line => "{line.trim()}")
  if titles.size < 2 { return }
  pasted.prevent_default()
  store.change(guide => {
    for offset, title in titles {
      chapter = first + offset
      if chapter > guide.chapter_count() { guide.insert_chapter(chapter) }
      guide.set_chapter_title(chapter, guide.chapter_titles[chapter - 1].reworded(title))
    }
  })
}
