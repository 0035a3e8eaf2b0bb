// Replaces the whole budget with an example, or all of its groups with a roll.
import widgets/dialog
import ./desk { Load }
import ./examples { Example }
import ./refusal { Refusal }
import ./roll_file { Contents }
import ./rules/budget { Budget }

// The name of the file that was last chosen, if it was refused, and why.
pub var refused: (Text, Refusal)? = none

// Undo is lost at a reload and in other tabs, so it's not enough to protect a whole budget.
fn may_replace_own_work(question: Str, accept: Str, decline: Str) -> Bool {
  if Example.all.any(it => examples.budget(it) == desk.budget) { return true }

  await dialog.confirm(
    question,
    detail: "This browser keeps one budget, for all of its tabs. Undo can bring yours back only "
      + "until this tab is reloaded or closed, or another tab makes a change.",
    accept: accept,
    decline: decline,
    is_destructive: true,
  )
}

pub action start_from(example: Example) {
  skip if running

  question = "Replace your budget for {desk.budget.name}?"
  if not await may_replace_own_work(question, "Replace it", "Keep it") { return }

  if await desk.open_city(examples.budget(example)) { @refused = none }
}

pub fn load_roll(file: File) {
  @refused = none
  file_name = Files.name(file)
  Contents { groups, ignored } = read_roll(await Files.read_bytes(file)) catch refusal {
    @refused = (file_name, refusal)
    return
  }

  question = "Replace your groups for {desk.budget.name} with those in {file_name}?"
  if not await may_replace_own_work(question, "Replace them", "Keep them") { return }

  unmatched = groups.filter(it => desk.budget.base.first_named(it.name) is none).map(it => it.id)
  parcels = groups.sum(it => it.size())
  loaded = Budget { ..desk.budget, base: desk.budget.base.replaced_by(groups) }
  await desk.set_loaded(loaded, Load { file_name, parcels, ignored, unmatched })
}

fn read_roll(bytes: List<u8>?) -> Contents {
  roll_file.read(bytes else fail Refusal { reason: "The browser couldn’t open it." })
}
