// The form that starts a guide to another book.
import widgets/dialog

import ../rules/guide { Cover, Guide }
import ../sample { sample_guide }
import ../state/shelf
import ../state/store
import ../state/undoing

// War and Peace has 361 chapters, so a number beyond this is a slip that would swamp the page.
type Count = Int where 1 <= it <= 500, "Enter a number from 1 to 500."

pub view NewGuide(on.close) {
  var title = ""
  var author = ""
  var chapters: Count? = 20
  var meetings: Count? = 4

  live has_too_many_meetings =
    @chapters is some(most) and @meetings is some(wanted) and wanted > most

  fn start(guide: Guide) {
    shelf.replace_guide(guide)
    on.close()
  }

  fn start_empty() {
    (some(chapter_count), some(meeting_count)) = (@chapters, @meetings) else return
    if @has_too_many_meetings { return }
    cover = Cover { title: @title.trim(), author: @author.trim(), group: store.saved.cover.group }
    start(Guide(cover, chapter_count, meeting_count))
  }

  <dialog.Dialog aria-label="A new guide" on.close={on.close()}>
    // What's typed here isn't in the guide, so only the browser can undo it.
    <form on.submit={start_empty()} on.beforeinput={undoing.keep_browsers_undo(event)}>
      <hgroup>
        <h2>"A new guide"</h2>
        <p>
          "This takes the place of the guide that’s here now. To keep that one, "
          <button type="button" class="link" on.click={shelf.download()}>
            "download it first"
          </button>
          "."
        </p>
      </hgroup>
      <label>"The book’s title" <input autofocus value={edit @title}/></label>
      <label>"Its author" <input value={edit @author}/></label>
      <div class="columns" style.--column-width="8rem">
        <label>
          "How many chapters" <input required inputmode="numeric" value={edit @chapters}/>
        </label>
        <label>
          "How many meetings" <input required inputmode="numeric" value={edit @meetings}/>
        </label>
      </div>
      if @has_too_many_meetings {
        <p class="danger" role="alert">"Each meeting needs at least one chapter."</p>
      }
      <footer>
        <button type="button" class="ghost" on.click={start(sample_guide())}>
          "Use the sample"
        </button>
        <button type="button" on.click={on.close()}>"Cancel"</button>
        <button class="primary" disabled={@has_too_many_meetings}>"Start the guide"</button>
      </footer>
    </form>
  </dialog.Dialog>
}
