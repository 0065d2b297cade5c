// The dialog that shows what can be written.
import icons { Icon }
import widgets/dialog
import ../amounts/writing { amount_text }
import ../editor/line { Words }
import ../sheet/sheet { calculate }
import ./lessons { Lesson }

pub view Guide(on.close) {
  <dialog.Dialog class="guide" aria-labelledby="guide-title" on.close={on.close()}>
    <header>
      <h2 id="guide-title">"What you can write"</h2>
      <button class="ghost icon" aria-label="Close" on.click={on.close()}>
        <Icon name={icons.x}/>
      </button>
    </header>
    <div class="lessons">
      for lesson in lessons.all { <LessonCard lesson={lesson}/> }
    </div>
  </dialog.Dialog>
}

view LessonCard(lesson: Lesson) {
  <section>
    <h3>{lesson.title}</h3>
    <p>{lesson.advice}</p>
    <ul>
      for number, row in calculate(lesson.example) key number {
        <li class.uncounted={row.line.is_uncounted}>
          <span><Words row={row}/></span>
          if row.outcome is :answered(answer) { <samp>{amount_text(answer.quantity)}</samp> }
        </li>
      }
    </ul>
  </section>
}
