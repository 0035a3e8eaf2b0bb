import browser
import router
import ../desk
import ../editing
import ../entries { Entry }
import ./typing

// A text field for one part of the budget. An entry counts at Enter or on leaving the field, so the
// report never jumps about for a half-typed number. One that's refused stays there to be mended.
// A field can't show all of a long entry, so on paper it gives way to the text that counted.
pub view Field(entry: Entry, label: Str, id: HtmlName? = none, placeholder: Text? = none) {
  var draft: Text? = none
  var problem: Text? = none
  live saved = entry.shown(desk.budget)
  live unit = entry.unit(desk.budget)
  live parcels = entry.parcels(desk.budget)

  fn forget_draft() {
    @draft = none
    @problem = none
    typing.end(entry)
  }

  fn keep_draft() {
    typing.end(entry)
    editing.enter(entry, @draft else return) catch refusal {
      @problem = refusal.message
      return
    }

    forget_draft()
  }

  task follow_saved {
    restart on @saved, @unit, @parcels, desk.origin.city
    forget_draft()
  }

  task guard_draft {
    run while @draft is some(draft) and draft != @saved
    await router.ask_before_leaving("Leave without this entry?")
  }

  fn type_in(text: Str) {
    @draft = text
    typing.begin(entry)
  }

  if entry is :cell(_, :title) {
    // A group's name wraps, and in other ways this is made to act as the input below does.
    <textarea
      id={id}
      class="screen-only"
      rows="1"
      aria-label={label}
      aria-invalid={@problem is not none}
      value={@draft else @saved}
      on.input={type_in(value.replace("\n", " "))}
      on.blur={keep_draft()}
      on.keydown.enter.prevent={keep_draft()}
      on.keydown.escape={forget_draft()}
      on.keyup={if event.key == "Tab" and @draft is none { select_all(event) }}
    ></textarea>
  } else {
    <input
      id={id}
      class="screen-only"
      autocomplete="off"
      placeholder={placeholder}
      aria-label={label}
      aria-invalid={@problem is not none}
      value={@draft else @saved}
      on.input={type_in(value)}
      on.blur={typing.end(entry)}
      on.change={keep_draft()}
      // The browser sends no change for a refused entry that's tried again as it stands. And the
      // key mustn't go on to answer a question that the entry brings up.
      on.keydown.enter.prevent={keep_draft()}
      on.keydown.escape={forget_draft()}
    />
  }
  <b class="printed">
    {if @saved.is_empty() { placeholder else "" } else { @saved }}
  </b>
  if @problem is some(problem) {
    <small class="field-error screen-only" role="alert">
      "{problem} "
      if @saved.is_empty() { "It still counts as blank." } else { "Still using {@saved}." }
    </small>
  }
}

fn select_all(key: KeyEvent) {
  browser.event_of(key.handle)?.target?.as<HTMLTextAreaElement>()?.select()
}
