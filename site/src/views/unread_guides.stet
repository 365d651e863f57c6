// A warning for each saved guide that couldn't be read. It may stay for weeks, so it says nothing
// of which guide is open.
import ../state/rescue

pub view UnreadGuides() {
  <div>
    for index, text in rescue.texts key index {
      <div class="alert warning" role="alert">
        <span>
          if rescue.texts.size > 1 { "({index + 1} of {rescue.texts.size}) " }
          "A guide that was saved in this browser can’t be read. Its text may still hold your work, and is kept until you discard it."
        </span>
        <button class="small" on.click={rescue.download(text)}>"Download the old text"</button>
        <button class="ghost small" on.click={rescue.ask_to_discard(text)}>
          "Discard the old text"
        </button>
      </div>
    }
  </div>
}
