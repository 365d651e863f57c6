// A handout as it's printed. Nothing here can reach the guide, so nothing here can spoil it.
import locale

import ../rules/edition { Amount, Medium, Place }
import ../rules/guide { Cover }
import ../rules/handout { Handout, Portrait }
import ../wording

// The section for each kind of note has an id such as "{id}-question".
pub view HandoutSheet(id: HtmlName, handout: Handout, is_large_type: Bool) {
  <Sheet is_large_type={is_large_type} aria-label="Handout for meeting {handout.number}">
    <Masthead handout={handout}/>
    <WhereToStop handout={handout}/>
    if not handout.portraits.is_empty() {
      <section id="{id}-character">
        <h3>"Who’s who so far"</h3>
        <dl class="portraits">
          for index, portrait in handout.portraits key index { <Entry portrait={portrait}/> }
        </dl>
      </section>
    }
    if not handout.quotations.is_empty() { <Quotations id="{id}-quotation" handout={handout}/> }
    if not handout.questions.is_empty() { <Questions id="{id}-question" handout={handout}/> }
    <NextTime handout={handout}/>
  </Sheet>
}

// The cream paper that a handout or a slip is drawn on.
pub view Sheet(is_large_type: Bool, children: view(), ...article) {
  <article class="sheet light" class.large={is_large_type} ...>children()</article>
}

pub view CoverLines(cover: Cover) {
  if not cover.group.is_blank() { <p class="group">{cover.group}</p> }
  <h2>{wording.book_title(cover.title)}</h2>
  if not cover.author.is_blank() { <p class="author">"by {cover.author}"</p> }
}

view Masthead(handout: Handout) {
  <header>
    <CoverLines cover={handout.cover}/>
    <p class="occasion">
      "Meeting {handout.number} of {handout.meeting_count}"
      if handout.date is some(date) { " · {locale.date(date, style: :full)}" }
    </p>
    if not handout.notice.text.is_empty() { <p class="notice">{handout.notice.text}</p> }
  </header>
}

view WhereToStop(handout: Handout) {
  <section class="where-to-stop">
    <h3>"Read {wording.chapter_range(handout.first_chapter, handout.last_chapter)}"</h3>
    <p class="instruction">{instruction(handout)}</p>
    <dl class="stretches">
      for index, stretch in handout.stretches key index {
        <div>
          <dt>{wording.edition_name(stretch.edition.text)}</dt>
          <dd class="stop"><PlaceOrGap medium={stretch.medium} place={stretch.stop}/></dd>
          <dd class="start">"from " <PlaceOrGap medium={stretch.medium} place={stretch.start}/></dd>
        </div>
      }
    </dl>
  </section>
}

fn instruction(handout: Handout) -> Text {
  if handout.next is none { return "Read on to the end of the book." }
  title = handout.last_title.text
  finish = if title.is_empty() { "chapter {handout.last_chapter}" } else { "“{title}”" }
  "Finish {finish}, and stop where chapter {handout.last_chapter + 1} begins."
}

pub view PlaceOrGap(medium: Medium, place: Place?) {
  if medium == :print { <span class="unit">"page "</span> }
  if place is some(known) { {medium.write(known)} } else { <Gap/> }
}

pub view AmountOrGap(medium: Medium, amount: Amount?) {
  if amount is some(known) { {medium.write_amount(known)} } else { <Gap/> }
}

// A gap is a dotted line, on which a reader can pencil in the number.
view Gap() {
  <span class="gap"><span class="sr-only">"not known"</span></span>
}

view Entry(portrait: Portrait) {
  <div class="portrait" class.unmasked={portrait.former_name is not none}>
    <dt>
      <b>{portrait.name?.text else wording.unnamed_person}</b>
      if portrait.former_name is some(former) {
        " "
        <small>"until now “{former.text}”"</small>
      } else if portrait.is_newcomer {
        " "
        <small>"new"</small>
      }
    </dt>
    <dd>
      <span class="earlier">{portrait.earlier.map(note => note.text).join(" ")}</span>
      " {portrait.latest.map(note => note.text).join(" ")}"
    </dd>
  </div>
}

view Quotations(handout: Handout, ...section) {
  <section ...>
    <h3>"Lines to linger on"</h3>
    for index, quotation in handout.quotations key index {
      <figure>
        <blockquote>{quotation.text.text}</blockquote>
        <figcaption>
          if quotation.speaker is some(speaker) { "{speaker.text}, " }
          "chapter {quotation.chapter}"
        </figcaption>
      </figure>
    }
  </section>
}

view Questions(handout: Handout, ...section) {
  <section ...>
    <h3>"To talk about"</h3>
    <ol class="questions">
      for question in handout.questions {
        <li>
          <span>{question.text.text}</span>
          " "
          <small>
            "ch. {question.chapter}"
            if question.is_carried_over { ", carried over" }
          </small>
        </li>
      }
    </ol>
  </section>
}

view NextTime(handout: Handout) {
  <footer>
    <p>{next_time(handout)}</p>
    if handout.next is some(next) and not next.stops.is_empty() {
      <dl class="next-stops">
        for index, it in next.stops key index {
          <div>
            <dt>"{wording.edition_name(it.edition.text)}, stop at"</dt>
            <dd>
              <PlaceOrGap medium={it.medium} place={it.stop}/>
              " (" <AmountOrGap medium={it.medium} amount={it.amount}/> ")"
            </dd>
          </div>
        }
      </dl>
    }
  </footer>
}

fn next_time(handout: Handout) -> Text {
  next = handout.next else return "This is our last meeting on this book."
  chapters = wording.chapter_range(handout.last_chapter + 1, next.last_chapter)
  date = next.date else return "Next time: {chapters}."
  "Next time: {chapters}, on {locale.date(date, style: :full)}."
}
